# Reviews
Bugs 1 to 3 and cases 1 and 10 have been fixed. The owner has decided that the rest stay as they are.

## 2027-01-08, at 8bfe464
Two bugs were found. Neither puts a wrong figure in a table.

### What was tried
All of it ran the built program against demo/registry.py.
- 25,000 random amendments, compared with a new day-by-day model in Python. They had `to next` lines, earlier dates, circles, bands, samples, old bases and repeats, around a leap day and in the years 1 and 9999. Every outcome, end, result, sample's tax and old table agreed.
- The largest and smallest numbers, the deepest brackets, odd dates, keywords as names, control characters, odd CSV files, a linked file, and `expand` piped into `publish`.
- 88 mixes of lost, late and failed replies to a commit, a gateway's maintenance page, and 24 runs at once. Nothing was published twice or in part.
- Long histories, wide formulas, lines in reverse order and many samples.

### Bugs
**1. `publish` can exit 4, "this run published nothing", when it has published.**
- Input: `publish demo/opening.txt` on an empty registry, which adds the revision and goes down before its 201 gets out. Its gateway answers that `PUT /revisions/1`, and every call after it, with 503 and `Retry-After: 300`, as a maintenance page does.
- Right answer: exit 5, with "It may have been published". README.md keeps 4 for a run that published nothing. By REGISTRY.md, only the revisions can say what happened after such a reply, and they couldn't be read.
- What it did: exit 4 at once, with just `taxtable: the registry failed: the peer is busy: 503`. Once the registry was back, `history` listed revision 1. So the author believes that rates aren't in force when they are.
- A `Retry-After` of 130 or 3600 does the same, and so does a gateway that answers 404. With a `Retry-After` of 1 or 120, or none, it rightly exits 5.

**2. After years of daily revisions, publishing one line takes minutes.**
- Input: 150 exchange rates, published each day for 20 years. That's 7,305 revisions, of which number N has `fx0 from DAY = N` to `fx149 from DAY = N`, where DAY is the Nth day, counting 1997-01-01 as the first. They were put straight into the registry's list, with their fingerprints. Then publish `fx1 from 2017-01-01 to next = 1` on the latest base.
- Right answer: seconds, since README.md says that publishing takes time in proportion to the table.
- What it did: it published the right line, in 145 s, or 99 s without `to next`. Twice the history takes over four times as long.

| Registry | `history` | `show --on DATE` | `publish` |
|-|-|-|-|
| 10 years, in 3,652 revisions | 6 s | 14 s | 32 s |
| 20 years, in 7,305 revisions | 11 s | 57 s | 145 s |
| The same 20 years, in one revision | | 9 s | 9 s |

Three other cases were slow, but aren't counted, since they took about a minute at most and printed 70 MB or more:
- Previewing the mean of 3,000 rates that each change on nine dates of their own: 64 s.
- 30,000 samples, when 3,000 sets of bands change in each of 30 years: 34 s.
- The review of a file with 30 daily rates for 30 years, edited and run again on its old base: 28 s.

### For the owner to decide
The ticket, README.md or NOTES.md allows each of these. Each was tried, and could hurt a user.
1. **Correcting a `to next` line can wipe out a scheduled rise.** The allowance is 12000, and 13000 from 2027-04-06. Ann brings the rise forward with `allowance from 2026-10-01 to next = 13000`, and then corrects that line to 12500 on the new base. The allowance is now 12500 with no end, though `show` still listed the span from 2027-04-06 by itself. That's the ticket's meaning of a change, and the report shows it, but it's the harm that rule 8 is there to prevent. Should a span that was published separately end the line?
2. **A `to next` line on an old base is often held up,** which is NOTES.md's open question. Bob publishes `levy from 2027-03-01 to next = 3%`. Cy's `levy from 2027-07-01 to next = 2.5%`, on the same base, then exits 3, though the ticket says that it's rebased. So where no change lies between two such lines, both only go through if the later date is published first.
3. **A file that's cut short is published.** Without its last three bytes, demo/other-value.txt publishes a `band_width` of 400 for 40000. Should an amendment mark its end?
4. **A misspelled name is published for good.** `allowence from 2026-10-01 to next = 13000` exits 0 and leaves the allowance alone. The only sign is "was not defined", and there's no repeal.
5. **A date without `on` is a subtraction.** With a `cpi` of 100, `cpi - 2026-09-01` publishes -1936. Should it be refused?
6. **A freeze leaves no record.** Bob's `allowance from 2027-04-06 = 12000` isn't published if the table already says so. Ann's `allowance from 2026-10-01 to next = 12500` then runs through his days, with no review.
7. **A registry that's restored from a backup lets an unseen change be overwritten.** If it loses revision 2, and Bob publishes another revision 2, then Ann's file on base 2 replaces his change with no review. Should a base name a fingerprint?
8. **Whoever has the token is trusted.** They can give any author's name. A revision with a right fingerprint, which said that `x + 1` was 9 when x was 1, had that 9 used by the next amendment. And one revision that can't be read stops `history`, every later table and all publishing.

## 2027-01-08, a second review, at 8ca7faa
The code is the same, so bugs 1 and 2 are still open. Two more were found, and the numbers go on from those above. Neither puts a wrong figure in a table.

### What was tried
All of it ran the built program against demo/registry.py.
- Reading back what was published: very large revisions, a slow link, 26 odd formulas, and reasons that JSON writers escape differently.
- Pages that were compressed, chunked, cut short, indented, reordered, empty or redirected, and odd addresses and tokens. None was taken for an empty registry.
- 84 mixes of a commit whose reply is lost or replaced, with a registry that then can't be read. All exited 5.
- Signals during a commit, a full output, edited files run again, old bases and samples from a spreadsheet.
- A price index of 700 items over 360 months, 2,000 values uprated from their own total, and 36,500 lines in reverse. None took over 6 s.

### Bugs
**3. `publish` can add a revision that the program can't read back, which stops all later publishing.**
- Input: the weighted mean of 1,000 towns' rates over about 27 years, and two corrections. That's four amendments, 0.6 MB in all, each on the latest base. I runs from 0 to 999.
  1. `households_I from 1997-01-01 = 1000` and `property_rate_I from 1997-01-01 to next = 1%`. Each town has ten more `to next` lines, at 2% to 11%, which begin 1 + I + 1000 × K days after that date, for K from 0 to 9.
  2. `mean_rate from 1997-01-01 = (property_rate_0 * households_0 + … + property_rate_999 * households_999) / 1000000`
  3. `households_0 from 1997-01-01 = 2000`
  4. `households_1 from 1997-01-01 = 2000`
- Right answer: every revision that's published can be read, since SPEC.md and rule 7 say that it "can always be read back". If one couldn't be, it should be refused before its commit. No document gives a limit on size.
- What it did: all four exited 0, each in under a minute, and with up to 13 GB of memory. Then `show`, `history`, publishing `levy from 2027-01-01 = 2%`, and even `show --revision 1`, which had worked, all exited 4 with `the registry failed: the response was too large, because its body is over the call's max_body`. The registry had kept to its protocol. The last three revisions come to 370 MB each.
- With one revision to a page, that history can be read again. But no page size helps if the names are `residential_property_tax_rate_in_the_municipality_I` and `number_of_liable_households_in_the_municipality_I`. Amendment 2 then exits 0, and by itself stops `history`, the latest table and `publish`. That's for good, since a registry never splits or removes a revision.

**4. A refusal on an old base can give a false reason.** This one is small.
- Input: after demo/opening.txt, Bob publishes `relief from 2026-04-06 = 300`. Ann publishes `allowance from 2026-10-01 = relief - 500`, with her base still at 1.
- Right answer: a refusal that says that the threshold -200 is below 0, or at least that its reason is about revision 1. Using `relief` isn't a fault: with `relief + 500`, the same file is rebased and published.
- What it did: exit 1 with just `on 2026-10-01, allowance is invalid: it uses relief, which isn't defined on that day`. In the latest table, it is defined on that day.

### For the owner to decide
Each was tried, and could hurt a user.

9. **A slow link can't read a large table at all.** Revision 1 has one line, and revision 2 has 15 daily rates for 20 years, which makes a page of 25 MB. At a steady 5 Mbit/s, that would arrive in 40 s. But even `show --revision 1` exits 4 after 120 s, since each try gets 30 s. No document gives that limit, and the message says "10 s by default". Should a page that's still arriving be cut off?
10. **Adding a forgotten `to next` is answered with "Already published".** After demo/opening.txt, Ann's `basic_rate from 2026-10-01 = 19%` wipes out the 21% from 2027-04-06, which is the ticket's own mistake. She adds `to next` and runs the file again. It exits 0 with "Already published as revision 2", and the 21% stays lost. Only the old report, printed above that line, shows it. Should it stop for review?
11. **"Already published" prints figures that are no longer in force as "now".** Ann publishes an allowance of 13000, and Bob puts it back to 12000. Her file, run again, exits 0 with "now 13000" and each sample's saving, and doesn't mention Bob's revision. Should it say that it has since been replaced?
12. **`publish` can do something other than what was previewed.** Ann's preview of a higher allowance saves the nurse 210. Bob then writes `income_tax` with plain numbers. Her file is rebased and published, and saves nobody anything. That's the rule for rebasing, but she only sees it after the commit. Should there be a way to publish only onto the revision that was previewed?
13. **`+ 3%` adds 0.03.** `allowance from 2027-04-06 = allowance on 2027-04-05 + 3%` publishes 12000.03, where its author would mean 12360. README.md doesn't warn of it.
14. **Ctrl-C during a commit prints nothing,** though the revision may have been published. So do SIGTERM and SIGHUP. Should they say what exit 5 says?
15. **`expand` changes a Hebrew or Arabic reason.** A right-to-left mark (U+200F) becomes `�`, and publishing the expanded file keeps that for good.
