// What an author is told before anything is published.
import json
import server/scenarios { Peers, run_command }
import ../fixtures { first_budget }
import ./fake_registry { FakeRegistry }
import ./harness {
  failed, preview_lines, printed, publish_lines, seed, three_revisions, with_registry,
}

with scenarios, Peers = FakeRegistry()

test "a preview shows each cut span before and after, and publishes nothing" {
  with_registry(() => {
    seed(three_revisions[..2])
    expect preview_lines("Bob", 2, "rate from 2025-12-01 to 2027-01-31 = 21%") == printed("""
      half from 2026-01-01 to 2026-12-31
        was 0.1 = rate / 2
        now 0.105 = rate / 2
      half from 2027-01-01 to 2027-01-31
        was 0.11 = rate / 2
        now 0.105 = rate / 2
      rate from 2025-12-01 to 2025-12-31
        was not defined
        now 21%
      rate from 2026-01-01 to 2026-12-31
        was 20%
        now 21%
      rate from 2027-01-01 to 2027-01-31
        was 22%
        now 21%

      Would be published as revision 3.
      """)
    expect Peers.revisions.size == 2
  })
}

test "a preview shows an overlap from both sides" {
  with_registry(() => {
    seed(three_revisions[..2])
    expect preview_lines("Bob", 1, "rate from 2026-06-01 to 2027-01-31 = 21%") == failed(3, """
      stopped for review, and nothing was published
      rate from 2027-01-01 to 2027-01-31 was also changed by Ann, in revision 2
        theirs: rate from 2027-01-01 = 22%
        yours:  rate from 2026-06-01 to 2027-01-31 = 21%
      A new base lets you overwrite any of these changes, so check your edits against them:
      Revision 2, by Ann: Budget
        fingerprint {json.parse(Peers.revisions[1]).at("fingerprint").text()}
        rate from 2027-01-01 = 22%
      Once you've agreed what should stand, edit the amendment and set its base to 2.
      """)
  })
}

test "a review shows a change that the new base would pass over, though it doesn't overlap yet" {
  with_registry(() => {
    later_year = "rate from 2028-01-01 to 2028-12-31 = 25%"
    seed(["rate from 2026-01-01 = 20%", later_year, "rate from 2027-01-01 to 2027-02-28 = 22%"])
    review = publish_lines("Bob", 1, "rate from 2027-01-01 to 2027-12-31 = 21%").stderr
    expect review.ends_with("set its base to 3.\n")

    // Bob may well agree to start his twelve months in March, which takes them into 2028.
    expect review.contains(later_year)
  })
}

test "a preview says when two changes only break a rule together" {
  with_registry(() => {
    seed([first_budget, "higher_threshold from 2027-01-01 = 15000"])
    expect preview_lines("Bob", 1, "allowance from 2026-01-01 = 20000") == failed(3, """
      stopped for review, and nothing was published
      It fits its base, but not the revisions since: on 2027-01-01, income_tax is invalid: its bands don't ascend, as 15000 comes after 20000
      """)
  })
}

test "a faulty amendment is explained" {
  with_registry(() => {
    seed([first_budget])
    expect run_command("preview Bob") == failed(2, "Bob: no such file or folder")

    expect preview_lines("Bob", 1, "allowance = 1") == failed(2, "Bob: line 4: expected `from`")

    expect preview_lines("Bob", 1, "higher_threshold from 2027-01-01 = 9000") == failed(
      1,
      "the amendment is refused: on 2027-01-01, income_tax is invalid: "
        + "its bands don't ascend, as 9000 comes after 10000",
    )

    expect preview_lines("Bob", 1, "allowance from 2025-01-01 to 2025-12-30 = 9000") == failed(
      1,
      "the amendment is refused: "
        + "allowance would have no definition from 2025-12-31 to 2025-12-31",
    )
  })
}
