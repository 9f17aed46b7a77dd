# taxtable
A command that publishes dated changes to tax rates and thresholds. It splices an amendment, which may be backdated, into each value's timeline, and recomputes the values that are calculated from it. It stages the pieces on an HTTP registry and commits them together. If a colleague has published meanwhile, it rebases, or stops for review where the changes overlap.

## Try it
Build it, and start the demo's registry, which keeps everything in memory. [REGISTRY.md](REGISTRY.md) has the protocol that a real one needs.

    stet build -o tmp/taxtable
    python3 demo/registry.py 8765 demo &
    export REGISTRY_URL=http://127.0.0.1:8765 REGISTRY_TOKEN=demo

Then:

    tmp/taxtable publish demo/opening.txt
    tmp/taxtable preview demo/backdated.txt --samples demo/taxpayers.csv
    tmp/taxtable publish demo/backdated.txt
    tmp/taxtable publish demo/other-value.txt    # is rebased
    tmp/taxtable publish demo/overlapping.txt    # stops for review
    tmp/taxtable show --revision 1 --on 2027-01-01
    tmp/taxtable history

`preview` and `publish` print each cut span as it was and as it becomes. With `--samples`, they add each taxpayer's tax for each period that changes:

    Taxpayer  Tax            Income  Period                           Before     After   Change
    Nurse     income_tax   34000.00  from 2026-10-01 to 2027-04-05   4400.00   4300.00  -100.00
    Nurse     income_tax   34000.00  from 2027-04-06                 4620.00   4515.00  -105.00

The samples are a CSV file with the columns `name`, `tax` (which names a set of bands) and `income`.

## An amendment
    author: Ann Lee
    reason: Opening table
    base: 0

    # A period includes both of its days, and needn't have an end.
    allowance from 2026-04-06 = 12000
    basic_rate from 2026-04-06 to 2027-04-05 = 20%
    basic_rate from 2027-04-06 = 21%
    income_tax from 2026-04-06 = bands(allowance: basic_rate, allowance + 38000: 40%)

- `base` is the revision that you worked from, which `show` prints first. Later revisions are checked for changes to the same value on the same day. A review lists the revisions that a new base would pass over. Check your edits against them, and then move the base as it says.
- A formula has numbers, percentages, other values, `+ - * /`, brackets, `min(a, b)` and `max(a, b)`. `round(a, step)`, `round_up` and `round_down` give a multiple of the step.
- `bands(threshold: rate, …)` charges each rate from its threshold up to the next. Income below the first is free of tax.

## Uprating
Wherever a formula may use a value, it may use `NAME on DATE`, which is that value's result on that day. The date can't be after the line's first day. A `yearly` line stands for a line for each year, up to and including the one after `until`. Each has its first day and its formula's dates a year later than the one before, so none of those may be 29 February. The last ends on the `to` date, if there is one.

demo/uprating.txt follows on from the commands above, and has:

    cpi from 2025-09-01 to 2026-08-31 = 100
    cpi from 2026-09-01 to 2027-08-31 = 103.1
    cpi from 2027-09-01 = 105.4
    allowance from 2027-04-06 yearly until 2029 = round_up(allowance on 2027-04-05 * cpi on 2026-09-01 / cpi on 2025-09-01, 10)

`tmp/taxtable expand demo/uprating.txt` needs no registry. It prints the amendment as it would be published, so you can check it or edit a year:

    …
    allowance from 2027-04-06 to 2028-04-05 = round_up(allowance on 2027-04-05 * cpi on 2026-09-01 / cpi on 2025-09-01, 10)
    allowance from 2028-04-06 to 2029-04-05 = round_up(allowance on 2028-04-05 * cpi on 2027-09-01 / cpi on 2026-09-01, 10)
    allowance from 2029-04-06 = round_up(allowance on 2029-04-05 * cpi on 2028-09-01 / cpi on 2027-09-01, 10)

Publish it, and then demo/correction.txt, whose only change is `cpi from 2026-09-01 to 2026-09-30 = 103.4`:

    tmp/taxtable publish demo/uprating.txt
    tmp/taxtable publish demo/correction.txt

The correction flows on in the same revision, through any number of years, but not into one that's a plain number. Its report has each of them, and then the thresholds and bands that follow:

    allowance from 2027-04-06 to 2028-04-05
      was 12890 = round_up(allowance on 2027-04-05 * cpi on 2026-09-01 / cpi on 2025-09-01, 10)
      now 12930 = round_up(allowance on 2027-04-05 * cpi on 2026-09-01 / cpi on 2025-09-01, 10)
    allowance from 2028-04-06 to 2029-04-05
      was 13180 = round_up(allowance on 2028-04-05 * cpi on 2027-09-01 / cpi on 2026-09-01, 10)
      now 13190 = round_up(allowance on 2028-04-05 * cpi on 2027-09-01 / cpi on 2026-09-01, 10)
    …

If a later year would break a rule, the whole amendment is refused. Reading a value isn't changing it, so a correction and an uprating don't overlap.

## Running to the next change
A backdated line with no end replaces all that's scheduled after it. To keep that, write `to next`, as demo/to-next.txt does:

    allowance from 2027-01-01 to next = 13000

The line ends the day before the value's next change, or has no end if there's none. That's the first later day on which its formula is written differently, it was last defined by a different revision than the day before, it begins or ceases to be defined, or another of the amendment's lines for it begins. Any line that `history` lists defines its days, even if it only restates a formula. A new result from the same formula doesn't count.

After `tmp/taxtable publish demo/to-next.txt`, the uprating carries on from 13000, and `history` lists the ordinary line that was published:

    allowance from 2027-01-01 to 2027-04-05 = 13000

- The end is found in the latest table, so the line stops short of a change that a colleague has scheduled since your base. If they've defined one of the line's own days, such as its first, that's still an overlap.
- Neighboring lines of one revision with the same formula are one change, so a `to next` line runs through them all. That includes the years of a `yearly` line whose formula has no date. To stop between them, type the end in.
- It can't also be `yearly`, and no other line may define that value on its first day.
- `expand` has no table, so it prints `to next` in place of an end.

## Limits
- A misspelled name makes a new value, for good. The only sign is "was not defined" in the report, so preview first.
- `+ 3%` adds 0.03. To raise a value by 3%, write `* 103%`.
- A file that's cut short is published as it stands, if what's left can be read.
- `publish` may rebase onto a revision that came after your preview, so its report can differ from the one that you saw.
- "Already published" prints that revision's figures as "now", even if they've since been replaced.
- An amendment that's wrong on both its base and the latest table is refused with the reason from its base.
- A signal during a commit, such as Ctrl-C, prints nothing, so run the same command again.
- `expand` prints a right-to-left mark as `�`, and publishing the expanded file keeps that.

### Size
A revision may be at most 256 MiB (268,435,456 bytes), counting its amendment and its pieces as JSON. `preview` and `publish` refuse a larger one, and stage nothing. Each piece repeats its formula, so a long formula whose result changes on thousands of dates can reach that. Publish it a few years at a time. A larger revision that's already published is still read, up to the 2 GiB that a page may have.

Each page has 30 s to arrive, so reading a revision at the limit takes a link of about 80 Mbit/s, unless the registry compresses it.

## Exit codes
| Code | Meaning |
|-|-|
| 0 | Done. For `publish`, it's published now or was already, or it changes nothing |
| 1 | Refused, as for a gap, bands out of order, or a revision that's too large or doesn't exist |
| 2 | A wrong argument, setting or file |
| 3 | Stopped for review |
| 4 | The registry failed or is damaged, and this run published nothing |
| 5 | The commit may have been made. Run the same command again, with the file unchanged |
| 101 | A bug in this program, or lost output. If the check before a commit found the bug, nothing was published, and a `--dev` build names the value and the days |

## What's proved, and what isn't
### Proved
**Tables and bands**
- In every table that the program builds or reads, each value has exactly one definition on each day from its first to its last. Gaps are ruled out by a check on every call, and a gap that's reported is a real one.
- Splicing pieces into a table gives each piece's days its entry, with a later piece over an earlier one, and leaves every other day alone.
- Every set of bands that's calculated or read is in ascending order, by a check each time that one is made. That check accepts all bands that ascend and are in range.

**What becomes of an amendment**

These go by the revisions that were read from the registry. Fetching all of them is only tested. An amendment's base is taken on trust, as is each revision's list of its changes, and that it comes after its base. A base is only a number, so the registry is trusted never to lose a revision.
- What's committed is the lines that were read from the file, with pieces that have passed the check below against the latest table.
- A committed `to next` line ends just the day before the next change in the latest table, or has no end if there's none. So it only replaces days that were last defined by the same revision, and with the same formula, as its first day.
- An amendment is never committed if a revision already has it with the same ends, or if it overlaps a revision after its base.
- It only "changes nothing" if it overlaps nothing, and the latest table already has each of its formulas on all of their days.
- If its base exists and the registry isn't damaged:
  - It's "already published" exactly when a revision has it, with the ends from the table that this revision went onto. Finding the ends in that older table is only tested.
  - Otherwise, it stops for an overlap exactly when there is one.
  - If there's none, it goes ahead whenever its pieces can be worked out, leave no gap, pass the check below and are within the limit on size. When that's so is only tested.

**Publishing**
- A commit is only sent after each of that revision's parts has been staged. The parts, joined in order, are its pieces, and the commit has its fingerprint, its amendment and the number of parts. The calls' addresses are only tested.
- No revision over the limit on size is staged. Measuring a revision, and reading back one at the limit, are only tested.
- `preview` never stages or commits, and `expand` never uses the network.
- `publish` only reports a new revision if its commit was answered with 201, or it was read back.
- It only concludes that it published nothing if each commit that it tried was never sent, lost its number to another revision, or was turned away and then wasn't among the revisions. So if those can't be read, a refusal is never enough. That a commit which was turned away can't still land later is taken on trust.

**Reading back**
- A revision from the registry is accepted exactly when it has the next number and matches its fingerprint. Accepting it leaves the earlier ones as they were. That a fingerprint covers the revision's contents and all the revisions before it, as REGISTRY.md says, is only tested.
- The table at a revision is the pieces up to there, each laid over those before it. If it could be read once, it's the same whatever is added later. Decoding the registry's JSON is only tested.

**Numbers**
- A sample's tax is each band's rate on the income inside it, to the nearest cent, and is never below 0 or above the income. Its tax before and after is right for every day of each period that's compared, and no day on which its bands get a piece is left out. That the report compares with the table just before the revision is only tested.
- Adding, subtracting, multiplying, dividing and comparing two numbers are exact, and a result is rounded to six places with ties going away from 0. Which of those a formula calls for, and the `round` functions, are only tested.

### Checked at run time
Working out an amendment's pieces isn't proved. Instead, the table that they come to is checked before anything is staged or previewed, by src/audit.stet. It's proved that a table only passes if:
- each change's formula is in force on all of its days, and no other definition has changed;
- a result has only changed where a change defines it, or where a result that it reads has changed, and nothing has before the amendment's first day;
- each result that's new, or reads one that changed, is what its formula comes to from that same table, earlier dates included. So a table with no result out of date never gets one, in any year.

The check uses the program's own reading and calculation of a formula. That it never stops a good amendment is only tested.

Each revision that's read is checked against its fingerprint. To notice a registry that has dropped its latest revisions or rewritten their fingerprints too, keep the last fingerprint that `history` printed.

### Only tested
- That an amendment is accepted or refused as it should be, circles included, and that its pieces don't overlap or repeat what's there. Long histories on old bases are compared with a slow model, in src/model.tests.
- What a formula comes to, which test/formulas.py compares with Python's fractions.
- Reading the files, what's printed and the exit codes. That includes writing out yearly lines, refusing a day that's defined twice or a yearly `to next`, refusing a date that's after its line's first day, and a review's list of what the new base passes over.
- That publishing takes time in proportion to the table, which test/many_dates.py tries on twelve shapes of table.
- That `show` and `publish` take time in proportion to the history, however many revisions it's in. test/long_history.py compares up to 50,000 of them, in five orders, with one.
- That large revisions are read back. test/sizes.py tries one at the limit, and slow/large_revisions.py, which is run by hand, tries more than a page may hold.
- That a publication happens once and whole, with lost replies, damaged parts, kills and authors racing. That also relies on the registry keeping to its protocol.
