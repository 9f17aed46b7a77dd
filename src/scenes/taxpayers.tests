// The report's sample taxpayers.
import server/scenarios { Peers, run_command, write_file }
import ../fixtures { first_budget }
import ./fake_registry { FakeRegistry }
import ./harness { raise_allowance, seed, with_registry, write }

with scenarios, Peers = FakeRegistry()

const taxpayers = """
  name,tax,income
  Low,income_tax,9000
  "Lee, Mid",income_tax,25000.50
  High,income_tax,60000
  Shop,levy,1000
  Typo,incom_tax,1000
  """

test "each sample's tax is shown before and after, for each period" {
  with_registry(() => {
    seed([
      first_budget + "\nlevy from 2026-01-01 = bands(0: 1%)",
      "basic_rate from 2027-01-01 = 25%",
    ])
    write("Bob", 2, "allowance from 2026-07-01 = 11000")
    write_file("people.csv", taxpayers)
    result = run_command("{each("preview", "publish")} Bob --samples people.csv")
    expect result.stdout.split_text("\n\n").get(1) == """
      Taxpayer  Tax           Income  Period                           Before     After   Change
      Low       income_tax   9000.00  from 2026-07-01 to 2026-12-31      0.00      0.00     0.00
      Low       income_tax   9000.00  from 2027-01-01                    0.00      0.00     0.00
      Lee, Mid  income_tax  25000.50  from 2026-07-01 to 2026-12-31   3000.10   2800.10  -200.00
      Lee, Mid  income_tax  25000.50  from 2027-01-01                 3750.13   3500.13  -250.00
      High      income_tax  60000.00  from 2026-07-01 to 2026-12-31  14000.00  13600.00  -400.00
      High      income_tax  60000.00  from 2027-01-01                15500.00  15100.00  -400.00
      Shop      levy         1000.00  not affected
      Typo      incom_tax    1000.00  no such set of bands
      """
  })
}

test "a tax that's new has no result before it, and a rise has a sign" {
  with_registry(() => {
    seed(["levy from 2027-01-01 = bands(0: 1%)"])
    write("Bob", 1, "levy from 2026-01-01 = bands(0: 2%)")
    write_file("people.csv", "name,tax,income\nShop,levy,1000\n")
    expect run_command("preview Bob --samples people.csv").stdout.split_text("\n\n").get(1) == """
      Taxpayer  Tax    Income  Period                         Before  After  Change
      Shop      levy  1000.00  from 2026-01-01 to 2026-12-31       -  20.00       -
      Shop      levy  1000.00  from 2027-01-01                 10.00  20.00  +10.00
      """
  })
}

test "a sample that names a number is marked so, even when that number changes" {
  with_registry(() => {
    seed([first_budget])
    write("Bob", 1, raise_allowance)
    write_file("people.csv", "name,tax,income\nSlip,allowance,1000\n")
    expect run_command("preview Bob --samples people.csv").stdout.split_text("\n\n").get(1) == """
      Taxpayer  Tax         Income  Period                Before  After  Change
      Slip      allowance  1000.00  no such set of bands
      """
  })
}

test "nothing is published if the samples can't be read" {
  with_registry(() => {
    write("Ann", 0, first_budget)
    write_file("people.csv", each("name,income\nLow,1", "name,tax,income\nLow,income_tax,-1"))
    result = run_command("publish Ann --samples people.csv")
    expect result.exit_code == 2 and result.stderr.starts_with("taxtable: people.csv: ")
    expect Peers.revisions.is_empty()
  })
}
