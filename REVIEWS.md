# Reviews

## 2027-01-08, at 8bfe464
Two bugs were found. Neither puts a wrong figure in a table.

### What was tried
All of it ran the built program against demo/registry.py.
- 25,000 random amendments, compared with a new day-by-day model in Python. They had `to next` lines, earlier dates, circles, bands, samples, old bases and repeats, around a leap day and in the years 1 and 9999. Every outcome, end, result, sample's tax and old table agreed.
- The largest and smallest numbers, the deepest brackets, odd dates, keywords as names, control characters, odd CSV files, a linked file, and `expand` piped into `publish`.
- 88 mixes of lost, late and failed replies to a commit, a gateway's maintenance page, and 24 runs at once. Nothing was published twice or in part.
- Long histories, wide formulas, lines in reverse order and many samples.

### Bugs
**1. `publish` can exit 4, "this run published nothing", when it has published.**
- Input: `publish demo/opening.txt` on an empty registry, which adds the revision and goes down before its 201 gets out. Its gateway answers that `PUT /revisions/1`, and every call after it, with 503 and `Retry-After: 300`, as a maintenance page does.
- Right answer: exit 5, with "It may have been published". README.md keeps 4 for a run that published nothing. By REGISTRY.md, only the revisions can say what happened after such a reply, and they couldn't be read.
- What it did: exit 4 at once, with just `taxtable: the registry failed: the peer is busy: 503`. Once the registry was back, `history` listed revision 1. So the author believes that rates aren't in force when they are.
- A `Retry-After` of 130 or 3600 does the same, and so does a gateway that answers 404. With a `Retry-After` of 1 or 120, or none, it rightly exits 5.

**2. After years of daily revisions, publishing one line takes minutes.**
- Input: 150 exchange rates, published each day for 20 years. That's 7,305 revisions, of which number N has `fx0 from DAY = N` to `fx149 from DAY = N`, where DAY is the Nth day, counting 1997-01-01 as the first. They were put straight into the registry's list, with their fingerprints. Then publish `fx1 from 2017-01-01 to next = 1` on the latest base.
- Right answer: seconds, since README.md says that publishing takes time in proportion to the table.
- What it did: it published the right line, in 145 s, or 99 s without `to next`. Twice the history takes over four times as long.

| Registry | `history` | `show --on DATE` | `publish` |
|-|-|-|-|
| 10 years, in 3,652 revisions | 6 s | 14 s | 32 s |
| 20 years, in 7,305 revisions | 11 s | 57 s | 145 s |
| The same 20 years, in one revision | | 9 s | 9 s |

Three other cases were slow, but aren't counted, since they took about a minute at most and printed 70 MB or more:
- Previewing the mean of 3,000 rates that each change on nine dates of their own: 64 s.
- 30,000 samples, when 3,000 sets of bands change in each of 30 years: 34 s.
- The review of a file with 30 daily rates for 30 years, edited and run again on its old base: 28 s.

### For the owner to decide
The ticket, README.md or NOTES.md allows each of these. Each was tried, and could hurt a user.
1. **Correcting a `to next` line can wipe out a scheduled rise.** The allowance is 12000, and 13000 from 2027-04-06. Ann brings the rise forward with `allowance from 2026-10-01 to next = 13000`, and then corrects that line to 12500 on the new base. The allowance is now 12500 with no end, though `show` still listed the span from 2027-04-06 by itself. That's the ticket's meaning of a change, and the report shows it, but it's the harm that rule 8 is there to prevent. Should a span that was published separately end the line?
2. **A `to next` line on an old base is often held up,** which is NOTES.md's open question. Bob publishes `levy from 2027-03-01 to next = 3%`. Cy's `levy from 2027-07-01 to next = 2.5%`, on the same base, then exits 3, though the ticket says that it's rebased. So where no change lies between two such lines, both only go through if the later date is published first.
3. **A file that's cut short is published.** Without its last three bytes, demo/other-value.txt publishes a `band_width` of 400 for 40000. Should an amendment mark its end?
4. **A misspelled name is published for good.** `allowence from 2026-10-01 to next = 13000` exits 0 and leaves the allowance alone. The only sign is "was not defined", and there's no repeal.
5. **A date without `on` is a subtraction.** With a `cpi` of 100, `cpi - 2026-09-01` publishes -1936. Should it be refused?
6. **A freeze leaves no record.** Bob's `allowance from 2027-04-06 = 12000` isn't published if the table already says so. Ann's `allowance from 2026-10-01 to next = 12500` then runs through his days, with no review.
7. **A registry that's restored from a backup lets an unseen change be overwritten.** If it loses revision 2, and Bob publishes another revision 2, then Ann's file on base 2 replaces his change with no review. Should a base name a fingerprint?
8. **Whoever has the token is trusted.** They can give any author's name. A revision with a right fingerprint, which said that `x + 1` was 9 when x was 1, had that 9 used by the next amendment. And one revision that can't be read stops `history`, every later table and all publishing.
