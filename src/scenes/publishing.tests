// Publishing, alone and alongside colleagues.
import json
import tasks
import server/scenarios { CommandResult, Peers, run_command, set_peer }
import ../fixtures { draft, first_budget }
import ../history { History }
import ../rebase
import ./fake_registry { FakeRegistry }
import ./harness {
  failed, income_tax, last_line, preview_lines, printed, publish_demo_opening, publish_lines,
  raise_allowance, seed, with_registry, write,
}

with scenarios, Peers = FakeRegistry()

const widen_band = "band_width from 2027-01-01 = 35000"

test "what's published is what was previewed, and running it again changes nothing" {
  with_registry(() => {
    expect last_line(publish_lines("Ann", 0, first_budget)) == "Published as revision 1."
    first = run_command("show")

    preview = preview_lines("Bob", 1, "allowance from 2026-01-01 = 11000").stdout
    expect run_command("publish Bob")
      == CommandResult { stdout: preview.replace("Would be published", "Published") }
    expect run_command("publish Bob")
      == CommandResult { stdout: preview.replace("Would be", "Already") }
    expect income_tax() == "20% over 11000, 40% over 41000"
    expect run_command("show --revision 1") == first

    expect publish_lines("Cy", 2, raise_allowance)
      == printed("The table already says this, so there's nothing to publish.")
    expect Peers.revisions.size == 2
  })
}

test "a colleague who commits first, to another value, causes a rebase" {
  with_registry(() => {
    seed([first_budget, widen_band])
    Peers.race_next_commit()
    result = publish_lines("Bob", 1, raise_allowance)
    expect last_line(result) == "Published as revision 3, rebased from 1 onto 2."
    expect result.stdout.contains("  was 45000 = allowance + band_width\n  now 46000 = ")
    expect income_tax() == "20% over 11000, 40% over 46000"
  })
}

test "a colleague who commits first, to the same days, causes a review" {
  with_registry(() => {
    seed([first_budget, "allowance from 2027-06-01 = 12000"])
    Peers.race_next_commit()
    expect publish_lines("Bob", 1, raise_allowance).exit_code == 3
    expect income_tax() == "20% over 12000, 40% over 42000"
  })
}

test "an amendment may use a colleague's new value, but a refusal gives the reason from its base" {
  with_registry(() => {
    publish_demo_opening()
    expect publish_lines("Bob", 1, "relief from 2026-04-06 = 300").exit_code == 0
    expect publish_lines("Ann", 1, "allowance from 2026-10-01 = relief - 500") == failed(
      1,
      "the amendment is refused: "
        + "on 2026-10-01, allowance is invalid: it uses relief, which isn't defined on that day",
    )
    expect last_line(publish_lines("Ann", 1, "allowance from 2026-10-01 = relief + 500"))
      == "Published as revision 3, rebased from 1 onto 2."
  })
}

test "a file that's run again reports its own revision, and leaves a later change in force" {
  with_registry(() => {
    publish_demo_opening()
    expect publish_lines("Ann", 1, "allowance from 2026-10-01 = 13000").exit_code == 0
    expect publish_lines("Bob", 2, "allowance from 2026-10-01 = 12000").exit_code == 0

    again = run_command("publish Ann")
    expect again.stdout.starts_with("allowance from 2026-10-01\n  was 12000\n  now 13000\n")
    expect again.exit_code == 0 and last_line(again) == "Already published as revision 2."
    expect Peers.revisions.size == 3
    expect run_command("show --on 2026-10-01").stdout.lines()[1].words().list()
      == ["allowance", "from", "2026-10-01", "12000"]
  })
}

test "more parts than are sent at once are joined into just the planned revision" {
  with_registry(() => {
    var changes = "index from 2026-01-01 = 1\n"
    for at in 0..11 { changes.add("value{at} from 2026-01-01 = index + {at}\n") }
    write("Ann", 0, changes)
    expect simulate(only: [], () => run_command("publish Ann")).exit_code == 0
    expect rebase.plan(History.empty(), draft("Ann", 0, changes))
      == :publish(json.decode<history.Revision>(Peers.revisions[0]))
  })
}

test "of three authors at once, the one who overlaps nobody and one of the other two get through" {
  with_registry(() => {
    seed([first_budget])
    write("Ann", 1, widen_band)
    write("Bob", 1, raise_allowance)
    write("Cy", 1, "allowance from 2027-06-01 = 12000")
    authors = ["Ann", "Bob", "Cy"]
    set_peer("registry", each(:ok, :flaky(20)))
    _ = simulate(only: [], () => tasks.map(authors, author => run_command("publish {author}")))

    set_peer("registry", :ok)
    codes = authors.map(author => run_command("publish {author}").exit_code)
    expect Peers.revisions.size == 3
    expect (codes == [0, 0, 3] and income_tax() == "20% over 11000, 40% over 46000")
      or (codes == [0, 3, 0] and income_tax() == "20% over 12000, 40% over 47000")
  })
}
