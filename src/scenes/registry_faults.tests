// Publishing while the registry, or a gateway in front of it, fails.
import tasks
import server/scenarios {
  Behavior, CommandResult, FakeResponse, Peers, run_command, set_peer, set_peer_behavior, wait,
  write_file,
}
import ../fixtures { first_budget }
import ./fake_registry { FakeRegistry, Outage }
import ./harness {
  demo_opening, income_tax, last_line, printed, publish_lines, raise_allowance, seed, with_registry,
  write,
}

with scenarios, Peers = FakeRegistry()

test "nothing is published if staging fails, or the commit is refused" {
  with_registry(() => {
    seed([first_budget])
    path = each("/stages", "/revisions/2")
    set_peer_behavior("registry", Behavior { path, response: :status(403) })
    expect publish_lines("Bob", 1, raise_allowance).exit_code == 4 and Peers.revisions.size == 1
  })
}

test "a stage that the registry discards publishes nothing, and is sent again by the next run" {
  with_registry(() => {
    seed([first_budget])
    Peers.discard_next_stage()
    expect publish_lines("Bob", 1, raise_allowance).exit_code == 4 and Peers.revisions.size == 1
    expect last_line(run_command("publish Bob")) == "Published as revision 2."
    expect income_tax() == "20% over 11000, 40% over 41000"
  })
}

test "a part that's damaged on its way isn't published, whether or not it's still JSON" {
  with_registry(() => {
    Peers.damage_next_part(`"0.2"`, each(`"0.3"`, `e"sra,`))
    expect publish_lines("Ann", 0, "rate from 2026-01-01 = 20%").exit_code == 4
      and Peers.revisions.is_empty()
    expect last_line(run_command("publish Ann")) == "Published as revision 1."
    expect run_command("show") == printed("Revision 1\nrate  from 2026-01-01  20%")
  })
}

test "a commit that only a gateway has answered isn't reported as published" {
  with_registry(() => {
    seed([first_budget])
    response = each(200, 202, 204)
    set_peer_behavior("registry", Behavior { path: "/revisions/2", response: :status(response) })
    result = publish_lines("Bob", 1, raise_allowance)
    expect Peers.revisions.size == 1
    expect result.exit_code == 5 and result.stdout == ""
  })
}

test "a commit that's made, but isn't answered with 201, is found in the history" {
  with_registry(() => {
    seed([first_budget])
    Peers.confirm_next_commit_with(200)
    expect last_line(publish_lines("Bob", 1, raise_allowance)) == "Published as revision 2."
  })
}

test "a commit whose reply is lost is found in the history" {
  with_registry(() => {
    seed([first_budget])
    set_peer_behavior("registry", Behavior { path: "/revisions/2", delay: 40s })
    expect last_line(publish_lines("Bob", 1, raise_allowance)) == "Published as revision 2."
  })
}

test "a commit that lands late is reported as in doubt, and isn't repeated" {
  with_registry(() => {
    seed([first_budget])
    set_peer_behavior("registry", Behavior { path: "/revisions/2", response: :late(20s) })
    expect is_in_doubt(publish_lines("Bob", 1, raise_allowance))

    wait(1m)
    expect last_line(run_command("publish Bob")) == "Already published as revision 2."
  })
}

fn gateway_reply(status: Int, retry_after: Int?) -> FakeResponse {
  seconds = retry_after else return FakeResponse { status }
  FakeResponse { status, headers: [("retry-after", "{seconds}")] }
}

fn is_in_doubt(result: CommandResult) -> Bool {
  result.exit_code == 5 and result.stderr.contains("It may have been published.")
}

test "a commit that's made just as a gateway takes over is in doubt, and is found later" {
  with_registry(() => {
    write_file("Ann", demo_opening)
    reply = gateway_reply(each(503, 404), 300)
    Peers.go_down_at_next_commit(Outage { is_committed: true, to_commit: reply, afterward: reply })
    expect is_in_doubt(run_command("publish Ann"))

    Peers.come_back()
    again = run_command("publish Ann")
    expect again.exit_code == 0 and last_line(again) == "Already published as revision 1."
  })
}

type NotCreatedStatus = Int where 200 <= it <= 599 and it != 201
type UnsuccessfulStatus = Int where 300 <= it <= 599

test "whatever a commit's reply says, it's in doubt if the revisions then can't be read" (
  is_committed: Bool,
  to_commit: (NotCreatedStatus, u16?),
  afterward: (UnsuccessfulStatus, u16?),
) {
  with_registry(() => {
    Peers.go_down_at_next_commit(Outage {
      is_committed,
      to_commit: gateway_reply(to_commit.0, to_commit.1),
      afterward: gateway_reply(afterward.0, afterward.1),
    })

    expect is_in_doubt(publish_lines("Ann", 0, raise_allowance))
  })
}

test "a commit that was sent once is in doubt, even if trying it again gets no connection" {
  with_registry(() => {
    write("Ann", 0, raise_allowance)
    reply = gateway_reply(each(429, 503), 10)
    Peers.go_down_at_next_commit(Outage { is_committed: true, to_commit: reply, afterward: reply })
    (result, _) = tasks.all(
      () => run_command("publish Ann"),
      () => {
        wait(5s)
        set_peer("registry", :down)
      },
    )
    expect is_in_doubt(result)
  })
}

test "whatever fails, an amendment is published once, and the exit code is truthful" {
  with_registry(() => {
    seed([first_budget])
    write("Bob", 1, raise_allowance)
    code = simulate(() => run_command("publish Bob")).exit_code
    if code == 0 { expect Peers.revisions.size == 2 }
    if code == 4 { expect Peers.revisions.size == 1 }

    expect run_command("publish Bob").exit_code == 0 and Peers.revisions.size == 2
    expect income_tax() == "20% over 11000, 40% over 41000"
  })
}
