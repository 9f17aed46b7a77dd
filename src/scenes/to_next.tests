// Publishing lines that run to the next change.
import tasks
import server/scenarios { CommandResult, Peers, run_command }
import ./fake_registry { FakeRegistry }
import ./harness {
  allowances, last_line, preview_lines, printed, publish_demo_opening, publish_lines, seed,
  winter_rise, with_registry, write,
}

with scenarios, Peers = FakeRegistry()

const scheduled = """
  allowance from 2026-04-06 to 2027-04-05 = 12000
  allowance from 2027-04-06 yearly until 2028 = allowance on 2027-04-05 + 500
  limit from 2026-04-06 = allowance + 38000
  relief from 2026-04-06 to 2026-12-31 = 300
  """

const autumn_rise = "allowance from 2026-10-01 to next = 13000"

const five_lines = """
  limit from 2026-06-01 to next = 50000
  relief from 2026-10-01 to next = 400
  relief from 2026-07-01 to next = 350
  relief from 2026-01-01 to next = 250
  levy from 2027-01-01 to next = 2%
  """

// Returns the changes that `history` lists for the latest revision.
fn latest_changes() -> Text {
  listed = run_command("history").stdout
  latest = listed.split_text("  fingerprint ").last() else panic("a text has a last part")
  latest.lines()[1..].map(line => line.trim()).join("\n")
}

test "a `to next` line is published as an ordinary one, and the later years flow on from it" {
  with_registry(() => {
    seed([scheduled])
    ordinary = preview_lines("Ann", 1, winter_rise)

    expect preview_lines("Ann", 1, autumn_rise) == ordinary
    expect run_command("publish Ann")
      == CommandResult { stdout: ordinary.stdout.replace("Would be published", "Published") }
    expect latest_changes() == "allowance from 2026-10-01 to 2027-04-05 = 13000"
    expect allowances() == ["from 2027-04-06 to 2028-04-05 13500", "from 2028-04-06 14000"]
  })
}

test "a line ends at another line or at an edge of the value's days, but not at a new result" {
  with_registry(() => {
    seed([scheduled, autumn_rise])
    expect last_line(publish_lines("Ann", 2, five_lines)) == "Published as revision 3."
    expect latest_changes() == """
      limit from 2026-06-01 = 50000
      relief from 2026-10-01 to 2026-12-31 = 400
      relief from 2026-07-01 to 2026-09-30 = 350
      relief from 2026-01-01 to 2026-04-05 = 250
      levy from 2027-01-01 = 2%
      """
  })
}

test "a line on an old base runs to a colleague's change, even one that just beats its commit" {
  with_registry(() => {
    seed([scheduled, autumn_rise, five_lines])
    expect publish_lines("Bob", 3, "levy from 2028-03-01 = 3%").exit_code == 0
    if each(false, true) { Peers.race_next_commit() }

    expect last_line(publish_lines("Cy", 3, "levy from 2027-07-01 to next = 2.5%"))
      == "Published as revision 5, rebased from 3 onto 4."
    expect latest_changes() == "levy from 2027-07-01 to 2028-02-29 = 2.5%"
    expect run_command("show --on 2028-03-01").stdout
      .words()
      .list()
      .join(" ")
      .contains("levy from 2028-03-01 3%")
  })
}

test "two `to next` lines at once never replace each other, and neither is published twice" {
  with_registry(() => {
    seed([scheduled])
    write("Bob", 1, autumn_rise)
    write("Cy", 1, "allowance from 2027-01-01 to next = 13100")
    authors = ["Bob", "Cy"]
    codes = simulate(
      only: [],
      () => tasks.map(authors, author => run_command("publish {author}").exit_code),
    )

    // If Bob is first, his line has Cy's first day. Otherwise it ends where Cy's begins.
    expect (codes == [0, 3] and latest_changes() == winter_rise)
      or (codes == [0, 0] and latest_changes() == "allowance from 2026-10-01 to 2026-12-31 = 13000")

    listed = run_command("history")
    expect authors.map(author => run_command("publish {author}").exit_code) == codes
    expect run_command("history") == listed
  })
}

// Publishes an opening table, brings its rise forward, corrects that, and changes two more values.
fn correct_an_early_rise() {
  opening = """
    allowance from 2026-04-06 to 2027-04-05 = 12000
    allowance from 2027-04-06 = 13000
    limit from 2026-04-06 = allowance + 38000
    duty from 2026-04-06 yearly until 2028 = 5
    """
  expect publish_lines("Ann", 0, opening).exit_code == 0
  expect publish_lines("Ann", 1, autumn_rise).exit_code == 0
  expect publish_lines("Ann", 2, "allowance from 2026-10-01 to next = 12500").exit_code == 0
  expect latest_changes() == "allowance from 2026-10-01 to 2027-04-05 = 12500"
  expect run_command("show --on 2027-04-06") == printed("""
    Revision 3
    allowance  from 2027-04-06  13000
    duty       from 2026-04-06  5
    limit      from 2027-04-06  51000 = allowance + 38000
    """)

  two_lines = "limit from 2026-06-01 to next = 50000\nduty from 2026-06-01 to next = 6"
  expect last_line(publish_lines("Ann", 3, two_lines)) == "Published as revision 4."
  expect latest_changes() == "limit from 2026-06-01 = 50000\nduty from 2026-06-01 = 6"
}

test "a line ends where another revision's begins, even if their formulas are the same" {
  with_registry(() => {
    correct_an_early_rise()
    bobs = publish_lines("Bob", 4, "duty from 2028-03-01 = 6\nlevy from 2027-01-01 = 2%")
    expect last_line(bobs) == "Published as revision 5."

    cys = publish_lines("Cy", 4, "duty from 2027-01-01 to next = 7")
    expect last_line(cys) == "Published as revision 6, rebased from 4 onto 5."
    expect latest_changes() == "duty from 2027-01-01 to 2028-02-29 = 7"
    expect publish_lines("Cy", 4, "levy from 2027-07-01 to next = 3%").exit_code == 3
  })
}

test "adding a forgotten `to next` stops for review, unless no change was scheduled" {
  with_registry(() => {
    publish_demo_opening()
    expect publish_lines("Ann", 1, "basic_rate from 2026-10-01 = 19%").exit_code == 0
    mended = publish_lines("Ann", 1, "basic_rate from 2026-10-01 to next = 19%")
    expect mended.exit_code == 3 and mended.stderr.contains("changed by Ann, in revision 2\n")

    expect publish_lines("Ann", 2, "allowance from 2026-10-01 = 13000").exit_code == 0
    same = publish_lines("Ann", 2, "allowance from 2026-10-01 to next = 13000")
    expect same.exit_code == 0 and last_line(same) == "Already published as revision 3."
  })
}
