// Publishing yearly lines, and corrections that flow on through them.
import tasks
import server/scenarios { CommandResult, Peers, run_command, write_file }
import ./fake_registry { FakeRegistry }
import ./harness {
  allowances, failed, last_line, publish_lines, seed, winter_rise, with_registry, write,
}

with scenarios, Peers = FakeRegistry()

const uprating = """
  cpi from 2025-09-01 to 2026-08-31 = 100
  cpi from 2026-09-01 to 2027-08-31 = 103.1
  cpi from 2027-09-01 = 105.4
  allowance from 2026-04-06 to 2027-04-05 = 12000
  allowance from 2027-04-06 yearly until 2029 = round_up(allowance on 2027-04-05 * cpi on 2026-09-01 / cpi on 2025-09-01, 10)
  income_tax from 2026-04-06 = bands(allowance: 20%, 50000: 40%)
  """

const correction = "cpi from 2026-09-01 to 2026-09-30 = 103.5"

fn three_years(first: Int, later: Int) -> List<Text> {
  [
    "from 2027-04-06 to 2028-04-05 {first}",
    "from 2028-04-06 to 2029-04-05 {later}",
    "from 2029-04-06 {later}",
  ]
}

test "a yearly line is published as the lines that it stands for" {
  with_registry(() => {
    expect last_line(publish_lines("Ann", 0, uprating)) == "Published as revision 1."
    expect allowances() == three_years(12380, 12660)

    expanded = run_command("expand Ann").stdout
    expect run_command("history").stdout.lines()[2..].map(line => line.trim())
      == expanded.lines()[3..]

    write_file("expanded", expanded)
    again = run_command("publish expanded")
    expect again.exit_code == 0 and last_line(again) == "Already published as revision 1."
  })
}

test "a correction's later years are reported, and the earlier revision keeps its own" {
  with_registry(() => {
    seed([uprating])
    first = run_command("show --revision 1")
    write("Bob", 1, correction)
    write_file("people.csv", "name,tax,income\nNurse,income_tax,34000\n")
    preview = run_command("preview Bob --samples people.csv").stdout
    expect run_command("publish Bob --samples people.csv")
      == CommandResult { stdout: preview.replace("Would be published", "Published") }
    expect preview.lines()[..9].map(line => line.cut_text(" = ").0).join("\n") == """
      allowance from 2027-04-06 to 2028-04-05
        was 12380
        now 12420
      allowance from 2028-04-06 to 2029-04-05
        was 12660
        now 12650
      allowance from 2029-04-06
        was 12660
        now 12650
      """
    expect preview.split_text("\n\n").get(1) == """
      Taxpayer  Tax           Income  Period                          Before    After  Change
      Nurse     income_tax  34000.00  from 2027-04-06 to 2028-04-05  4324.00  4316.00   -8.00
      Nurse     income_tax  34000.00  from 2028-04-06                4268.00  4270.00   +2.00
      """
    expect allowances() == three_years(12420, 12650) and Peers.revisions.size == 2
    expect run_command("show --revision 1") == first
  })
}

test "a colleague's correction only stops an amendment if they break a rule together" {
  with_registry(() => {
    seed([uprating, correction])
    narrow_band = "income_tax from 2027-04-06 to 2028-04-05 = bands(allowance: 20%, 12400: 40%)"
    expect publish_lines("Cy", 1, narrow_band).exit_code == 3

    expect last_line(publish_lines("Cy", 1, winter_rise))
      == "Published as revision 3, rebased from 1 onto 2."
    expect allowances() == three_years(13460, 13710)
  })
}

test "two corrections at once both reach the later years" {
  with_registry(() => {
    seed([uprating])
    write("Bob", 1, correction)
    write("Cy", 1, winter_rise)
    authors = ["Bob", "Cy"]
    codes = simulate(
      only: [],
      () => tasks.map(authors, author => run_command("publish {author}").exit_code),
    )
    expect codes == [0, 0] and allowances() == three_years(13460, 13710)
  })
}

test "a rule that's broken in a later year, a missing date or a circle is refused" {
  with_registry(() => {
    seed([uprating, correction, winter_rise])
    (change, reason) = each(
      (
        "allowance from 2027-04-05 to 2027-04-05 = 47500",
        "on 2028-04-06, income_tax is invalid: its bands don't ascend, as 50000 comes after 50080",
      ),
      (
        "relief from 2027-01-01 = cpi on 2025-08-31",
        "on 2027-01-01, relief is invalid: it uses cpi on 2025-08-31, which isn't defined on that day",
      ),
      (
        "cpi from 2027-09-01 = cpi on 2027-09-01 + 1",
        "on 2027-09-01, a value is calculated from itself, by way of cpi",
      ),
    )
    expect publish_lines("Di", 3, change) == failed(1, "the amendment is refused: {reason}")
    expect Peers.revisions.size == 3
  })
}
