// These tests run the real main against a fake registry, on a simulated machine.
import json
import tasks
import server/scenarios {
  Behavior, CommandResult, FakeResponse, Peers, run_command, set_peer, set_peer_behavior, wait,
  write_file,
}
import ./fixtures { draft, first_budget }
import ./history { History }
import ./rebase
import ./scenes/fake_registry { FakeRegistry, Outage }
import ./scenes/harness {
  demo_opening, failed, income_tax, last_line, preview_lines, printed, publish_demo_opening,
  publish_lines, raise_allowance, seed, with_registry, write,
}

with scenarios, Peers = FakeRegistry()

// ## Publishing

const widen_band = "band_width from 2027-01-01 = 35000"

test "what's published is what was previewed, and running it again changes nothing" {
  with_registry(() => {
    expect last_line(publish_lines("Ann", 0, first_budget)) == "Published as revision 1."
    first = run_command("show")

    preview = preview_lines("Bob", 1, "allowance from 2026-01-01 = 11000").stdout
    expect run_command("publish Bob")
      == CommandResult { stdout: preview.replace("Would be published", "Published") }
    expect run_command("publish Bob")
      == CommandResult { stdout: preview.replace("Would be", "Already") }
    expect income_tax() == "20% over 11000, 40% over 41000"
    expect run_command("show --revision 1") == first

    expect publish_lines("Cy", 2, raise_allowance)
      == printed("The table already says this, so there's nothing to publish.")
    expect Peers.revisions.size == 2
  })
}

test "a colleague who commits first, to another value, causes a rebase" {
  with_registry(() => {
    seed([first_budget, widen_band])
    Peers.race_next_commit()
    result = publish_lines("Bob", 1, raise_allowance)
    expect last_line(result) == "Published as revision 3, rebased from 1 onto 2."
    expect result.stdout.contains("  was 45000 = allowance + band_width\n  now 46000 = ")
    expect income_tax() == "20% over 11000, 40% over 46000"
  })
}

test "a colleague who commits first, to the same days, causes a review" {
  with_registry(() => {
    seed([first_budget, "allowance from 2027-06-01 = 12000"])
    Peers.race_next_commit()
    expect publish_lines("Bob", 1, raise_allowance).exit_code == 3
    expect income_tax() == "20% over 12000, 40% over 42000"
  })
}

test "an amendment may use a colleague's new value, but a refusal gives the reason from its base" {
  with_registry(() => {
    publish_demo_opening()
    expect publish_lines("Bob", 1, "relief from 2026-04-06 = 300").exit_code == 0
    expect publish_lines("Ann", 1, "allowance from 2026-10-01 = relief - 500") == failed(
      1,
      "the amendment is refused: "
        + "on 2026-10-01, allowance is invalid: it uses relief, which isn't defined on that day",
    )
    expect last_line(publish_lines("Ann", 1, "allowance from 2026-10-01 = relief + 500"))
      == "Published as revision 3, rebased from 1 onto 2."
  })
}

test "a file that's run again reports its own revision, and leaves a later change in force" {
  with_registry(() => {
    publish_demo_opening()
    expect publish_lines("Ann", 1, "allowance from 2026-10-01 = 13000").exit_code == 0
    expect publish_lines("Bob", 2, "allowance from 2026-10-01 = 12000").exit_code == 0

    again = run_command("publish Ann")
    expect again.stdout.starts_with("allowance from 2026-10-01\n  was 12000\n  now 13000\n")
    expect again.exit_code == 0 and last_line(again) == "Already published as revision 2."
    expect Peers.revisions.size == 3
    expect run_command("show --on 2026-10-01").stdout.lines()[1].words().list()
      == ["allowance", "from", "2026-10-01", "12000"]
  })
}

test "nothing is published if staging fails, or the commit is refused" {
  with_registry(() => {
    seed([first_budget])
    path = each("/stages", "/revisions/2")
    set_peer_behavior("registry", Behavior { path, response: :status(403) })
    expect publish_lines("Bob", 1, raise_allowance).exit_code == 4 and Peers.revisions.size == 1
  })
}

test "a stage that the registry discards publishes nothing, and is sent again by the next run" {
  with_registry(() => {
    seed([first_budget])
    Peers.discard_next_stage()
    expect publish_lines("Bob", 1, raise_allowance).exit_code == 4 and Peers.revisions.size == 1
    expect last_line(run_command("publish Bob")) == "Published as revision 2."
    expect income_tax() == "20% over 11000, 40% over 41000"
  })
}

test "a part that's damaged on its way isn't published, whether or not it's still JSON" {
  with_registry(() => {
    Peers.damage_next_part(`"0.2"`, each(`"0.3"`, `e"sra,`))
    expect publish_lines("Ann", 0, "rate from 2026-01-01 = 20%").exit_code == 4
      and Peers.revisions.is_empty()
    expect last_line(run_command("publish Ann")) == "Published as revision 1."
    expect run_command("show") == printed("Revision 1\nrate  from 2026-01-01  20%")
  })
}

test "more parts than are sent at once are joined into just the planned revision" {
  with_registry(() => {
    var changes = "index from 2026-01-01 = 1\n"
    for at in 0..11 { changes.add("value{at} from 2026-01-01 = index + {at}\n") }
    write("Ann", 0, changes)
    expect simulate(only: [], () => run_command("publish Ann")).exit_code == 0
    expect rebase.plan(History.empty(), draft("Ann", 0, changes))
      == :publish(json.decode<history.Revision>(Peers.revisions[0]))
  })
}

test "a commit that only a gateway has answered isn't reported as published" {
  with_registry(() => {
    seed([first_budget])
    response = each(200, 202, 204)
    set_peer_behavior("registry", Behavior { path: "/revisions/2", response: :status(response) })
    result = publish_lines("Bob", 1, raise_allowance)
    expect Peers.revisions.size == 1
    expect result.exit_code == 5 and result.stdout == ""
  })
}

test "a commit that's made, but isn't answered with 201, is found in the history" {
  with_registry(() => {
    seed([first_budget])
    Peers.confirm_next_commit_with(200)
    expect last_line(publish_lines("Bob", 1, raise_allowance)) == "Published as revision 2."
  })
}

test "a commit whose reply is lost is found in the history" {
  with_registry(() => {
    seed([first_budget])
    set_peer_behavior("registry", Behavior { path: "/revisions/2", delay: 40s })
    expect last_line(publish_lines("Bob", 1, raise_allowance)) == "Published as revision 2."
  })
}

test "a commit that lands late is reported as in doubt, and isn't repeated" {
  with_registry(() => {
    seed([first_budget])
    set_peer_behavior("registry", Behavior { path: "/revisions/2", response: :late(20s) })
    expect is_in_doubt(publish_lines("Bob", 1, raise_allowance))

    wait(1m)
    expect last_line(run_command("publish Bob")) == "Already published as revision 2."
  })
}

fn gateway_reply(status: Int, retry_after: Int?) -> FakeResponse {
  seconds = retry_after else return FakeResponse { status }
  FakeResponse { status, headers: [("retry-after", "{seconds}")] }
}

fn is_in_doubt(result: CommandResult) -> Bool {
  result.exit_code == 5 and result.stderr.contains("It may have been published.")
}

test "a commit that's made just as a gateway takes over is in doubt, and is found later" {
  with_registry(() => {
    write_file("Ann", demo_opening)
    reply = gateway_reply(each(503, 404), 300)
    Peers.go_down_at_next_commit(Outage { is_committed: true, to_commit: reply, afterward: reply })
    expect is_in_doubt(run_command("publish Ann"))

    Peers.come_back()
    again = run_command("publish Ann")
    expect again.exit_code == 0 and last_line(again) == "Already published as revision 1."
  })
}

type NotCreatedStatus = Int where 200 <= it <= 599 and it != 201
type UnsuccessfulStatus = Int where 300 <= it <= 599

test "whatever a commit's reply says, it's in doubt if the revisions then can't be read" (
  is_committed: Bool,
  to_commit: (NotCreatedStatus, u16?),
  afterward: (UnsuccessfulStatus, u16?),
) {
  with_registry(() => {
    Peers.go_down_at_next_commit(Outage {
      is_committed,
      to_commit: gateway_reply(to_commit.0, to_commit.1),
      afterward: gateway_reply(afterward.0, afterward.1),
    })

    expect is_in_doubt(publish_lines("Ann", 0, raise_allowance))
  })
}

test "a commit that was sent once is in doubt, even if trying it again gets no connection" {
  with_registry(() => {
    write("Ann", 0, raise_allowance)
    reply = gateway_reply(each(429, 503), 10)
    Peers.go_down_at_next_commit(Outage { is_committed: true, to_commit: reply, afterward: reply })
    (result, _) = tasks.all(
      () => run_command("publish Ann"),
      () => {
        wait(5s)
        set_peer("registry", :down)
      },
    )
    expect is_in_doubt(result)
  })
}

test "whatever fails, an amendment is published once, and the exit code is truthful" {
  with_registry(() => {
    seed([first_budget])
    write("Bob", 1, raise_allowance)
    code = simulate(() => run_command("publish Bob")).exit_code
    if code == 0 { expect Peers.revisions.size == 2 }
    if code == 4 { expect Peers.revisions.size == 1 }

    expect run_command("publish Bob").exit_code == 0 and Peers.revisions.size == 2
    expect income_tax() == "20% over 11000, 40% over 41000"
  })
}

test "of three authors at once, the one who overlaps nobody and one of the other two get through" {
  with_registry(() => {
    seed([first_budget])
    write("Ann", 1, widen_band)
    write("Bob", 1, raise_allowance)
    write("Cy", 1, "allowance from 2027-06-01 = 12000")
    authors = ["Ann", "Bob", "Cy"]
    set_peer("registry", each(:ok, :flaky(20)))
    _ = simulate(only: [], () => tasks.map(authors, author => run_command("publish {author}")))

    set_peer("registry", :ok)
    codes = authors.map(author => run_command("publish {author}").exit_code)
    expect Peers.revisions.size == 3
    expect (codes == [0, 0, 3] and income_tax() == "20% over 11000, 40% over 46000")
      or (codes == [0, 3, 0] and income_tax() == "20% over 12000, 40% over 47000")
  })
}
