// `show` and `history`, on registries that are sound, damaged or down.
import json
import server/scenarios { Peers, run_command, set_peer }
import ../fixtures { amount, dated }
import ../history { History }
import ../recalculate
import ../tables { Table }
import ./fake_registry { FakeRegistry }
import ./harness {
  failed, printed, publish_lines, seed, three_revisions, with_registry, without_registry, write,
}

with scenarios, Peers = FakeRegistry()

test "the table is shown at any revision, and on any day" {
  with_registry(() => {
    expect run_command("show") == printed("Revision 0\nNo values are defined.")

    seed(three_revisions)
    expect run_command("show") == printed("""
      Revision 3
      half  from 2026-01-01 to 2026-06-30  0.1 = rate / 2
      half  from 2026-07-01 to 2026-12-31  0.105 = rate / 2
      half  from 2027-01-01                0.11 = rate / 2
      rate  from 2026-01-01 to 2026-06-30  20%
      rate  from 2026-07-01 to 2026-12-31  21%
      rate  from 2027-01-01                22%
      """)
    expect run_command("show --revision 2 --on 2026-12-31") == printed("""
      Revision 2
      half  from 2026-01-01 to 2026-12-31  0.1 = rate / 2
      rate  from 2026-01-01 to 2026-12-31  20%
      """)
    expect run_command("show --revision 4")
      == failed(1, "there's no revision 4, as the latest is 3")
    expect run_command("show --on 2026-13-01").exit_code == 2
  })
}

test "the history lists each revision's author, reason and changes" {
  with_registry(() => {
    expect run_command("history") == printed("Nothing has been published.")

    seed(three_revisions)
    lines = run_command("history").stdout.lines().map(line => Text(line))
    expect lines.size == 10 and lines[7] == "Revision 3, by Ann: Budget"
    expect lines[8] == "  fingerprint {json.parse(Peers.revisions[2]).at("fingerprint").text()}"
    expect lines[9] == "  rate from 2026-07-01 to 2026-12-31 = 21%"
  })
}

test "a revision that has been changed is never shown, but those before it are" {
  with_registry(() => {
    seed(three_revisions)
    first = run_command("show --revision 1")

    Peers.tamper(2, "0.22", "0.25")
    expect run_command("show")
      == failed(4, "the registry is damaged: revision 2 doesn't match its fingerprint")

    Peers.tamper(2, "0.25", "lots")
    expect run_command("show").stderr.contains("revision 2 can't be read")
    expect run_command("show --revision 1") == first
  })
}

test "a revision that's skipped, or leaves a gap, is damage even if its fingerprint is right" {
  with_registry(() => {
    first = dated("Ann", 0, "rate from 2026-01-01 to 2026-12-31 = 20%\nrate from 2028-01-01 = 21%")
    pieces = recalculate.pieces_for(Table.empty(), first.changes)
    Peers.add(json.encode(History.empty().next(first, pieces)))
    write("Bob", 1, "other from 2026-01-01 = 1")
    command = each("show", "publish Bob")
    expect run_command(command) == failed(
      4,
      "the registry is damaged: "
        + "after revision 1, rate would have no definition from 2027-01-01 to 2027-12-31",
    )

    Peers.tamper(1, `"number":1`, `"number":2`)
    expect run_command(command)
      == failed(4, "the registry is damaged: revision 1 is missing or out of order")
  })
}

test "a plain number that another program has published with a wrong result shows that result" {
  with_registry(() => {
    first = dated("Ann", 0, "rate from 2026-01-01 = 20%")
    var pieces = recalculate.pieces_for(Table.empty(), first.changes)
    pieces[0].entry.value = :amount(amount("0.25"))
    Peers.add(json.encode(History.empty().next(first, pieces)))
    expect run_command("show") == printed("Revision 1\nrate  from 2026-01-01  0.25 = 20%")

    expect publish_lines("Bob", 1, "rate from 2026-01-01 = 20%").stdout
      .contains("  was 0.25 = 20%\n  now 20%\n")
  })
}

test "a registry that fails is reported, and isn't taken to be empty" {
  with_registry(() => {
    set_peer("registry", each(:down, :stall, :status(401), :status(404), :status(503)))
    result = run_command(each("show", "history"))
    expect result.exit_code == 4 and result.stdout == ""
    expect result.stderr.starts_with("taxtable: the registry failed: ")
  })
}

test "the registry's address has to be set" {
  without_registry(() => {
    result = run_command("show")
    expect result.exit_code == 2 and result.stderr.contains("REGISTRY_URL")
  })
}
