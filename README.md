# taxtable
taxtable is a command for the people who maintain a table of tax rates and thresholds. Each value in the table holds for a span of dates, and some are calculated from others.

You write your changes in a file, called an amendment, which may be backdated. taxtable recalculates all that depends on them, shows you the effect, and publishes it to an HTTP registry as one numbered revision. If a colleague has published meanwhile, your amendment is rebased, which means that it's applied on top of theirs. If you both changed a value on the same day, it stops for review instead.

## Try it
Build it, and start the demo's registry, which keeps everything in memory. [REGISTRY.md](REGISTRY.md) has the protocol that a real one needs.

    stet build -o tmp/taxtable
    python3 demo/registry.py 8765 demo &
    export REGISTRY_URL=http://127.0.0.1:8765 REGISTRY_TOKEN=demo

Publish an opening table, and preview a backdated rise in its allowance:

    tmp/taxtable publish demo/opening.txt
    tmp/taxtable preview demo/backdated.txt --samples demo/taxpayers.csv

The preview shows each span as it was and as it becomes, and then each sample taxpayer's tax for each period that changes:

    allowance from 2026-10-01
      was 12000
      now 12500 = round_up(12000 * 103.5%, 100)
    higher_threshold from 2026-10-01
      was 50000 = allowance + band_width
      now 50500 = allowance + band_width
    …

    Taxpayer  Tax            Income  Period                           Before     After   Change
    Nurse     income_tax   34000.00  from 2026-10-01 to 2027-04-05   4400.00   4300.00  -100.00
    Nurse     income_tax   34000.00  from 2027-04-06                 4620.00   4515.00  -105.00
    Surgeon   income_tax  110000.00  from 2026-10-01 to 2027-04-05  31600.00  31400.00  -200.00
    Surgeon   income_tax  110000.00  from 2027-04-06                31980.00  31780.00  -200.00

    Would be published as revision 2.

The samples are optional, and `publish` takes them too. They're a CSV file with the columns `name`, `tax` (which names a set of bands) and `income`.

Now publish the rise, and then two amendments whose authors hadn't seen it. The last two commands read back what was published.

    tmp/taxtable publish demo/backdated.txt
    tmp/taxtable publish demo/other-value.txt    # is rebased
    tmp/taxtable publish demo/overlapping.txt    # stops for review
    tmp/taxtable show --revision 1 --on 2027-01-01
    tmp/taxtable history

## An amendment
    author: Ann Lee
    reason: Opening table
    base: 0

    # A period includes both of its days, and needn't have an end.
    allowance from 2026-04-06 = 12000
    basic_rate from 2026-04-06 to 2027-04-05 = 20%
    basic_rate from 2027-04-06 = 21%
    income_tax from 2026-04-06 = bands(allowance: basic_rate, allowance + 38000: 40%)

- `base` is the revision that you worked from, which `show` prints first. Later revisions are checked for changes to the same value on the same day. A review lists the revisions that a new base would pass over. Check your edits against them, and then move the base as it says.
- A formula has numbers, percentages, other values, `+ - * /`, brackets, `min(a, b)` and `max(a, b)`. `round(a, step)`, `round_up` and `round_down` give a multiple of the step.
- `bands(threshold: rate, …)` charges each rate from its threshold up to the next. Income below the first is free of tax.

## Uprating
Wherever a formula may use a value, it may use `NAME on DATE`, which is that value's result on that day. The date can't be after the line's first day. A `yearly` line stands for a line for each year, up to and including the one after `until`. Each has its first day and its formula's dates a year later than the one before, so none of those may be 29 February. The last ends on the `to` date, if there is one.

demo/uprating.txt follows on from the commands above, and has:

    cpi from 2025-09-01 to 2026-08-31 = 100
    cpi from 2026-09-01 to 2027-08-31 = 103.1
    cpi from 2027-09-01 = 105.4
    allowance from 2027-04-06 yearly until 2029 = round_up(allowance on 2027-04-05 * cpi on 2026-09-01 / cpi on 2025-09-01, 10)

`tmp/taxtable expand demo/uprating.txt` needs no registry. It prints the amendment as it would be published, so you can check it or edit a year:

    …
    allowance from 2027-04-06 to 2028-04-05 = round_up(allowance on 2027-04-05 * cpi on 2026-09-01 / cpi on 2025-09-01, 10)
    allowance from 2028-04-06 to 2029-04-05 = round_up(allowance on 2028-04-05 * cpi on 2027-09-01 / cpi on 2026-09-01, 10)
    allowance from 2029-04-06 = round_up(allowance on 2029-04-05 * cpi on 2028-09-01 / cpi on 2027-09-01, 10)

Publish it, and then demo/correction.txt, whose only change is `cpi from 2026-09-01 to 2026-09-30 = 103.4`:

    tmp/taxtable publish demo/uprating.txt
    tmp/taxtable publish demo/correction.txt

The correction flows on in the same revision, through any number of years, but not into one that's a plain number. Its report has each of them, and then the thresholds and bands that follow:

    allowance from 2027-04-06 to 2028-04-05
      was 12890 = round_up(allowance on 2027-04-05 * cpi on 2026-09-01 / cpi on 2025-09-01, 10)
      now 12930 = round_up(allowance on 2027-04-05 * cpi on 2026-09-01 / cpi on 2025-09-01, 10)
    allowance from 2028-04-06 to 2029-04-05
      was 13180 = round_up(allowance on 2028-04-05 * cpi on 2027-09-01 / cpi on 2026-09-01, 10)
      now 13190 = round_up(allowance on 2028-04-05 * cpi on 2027-09-01 / cpi on 2026-09-01, 10)
    …

If a later year would break a rule, the whole amendment is refused. Reading a value isn't changing it, so a correction and an uprating don't overlap.

## Running to the next change
A backdated line with no end replaces all that's scheduled after it. To keep that, write `to next`, as demo/to-next.txt does:

    allowance from 2027-01-01 to next = 13000

The line ends the day before the value's next change, or has no end if there's none. That's the first later day on which its formula is written differently, it was last defined by a different revision than the day before, it begins or ceases to be defined, or another of the amendment's lines for it begins. Any line that `history` lists defines its days, even if it only restates a formula. A new result from the same formula doesn't count.

After `tmp/taxtable publish demo/to-next.txt`, the uprating carries on from 13000, and `history` lists the ordinary line that was published:

    allowance from 2027-01-01 to 2027-04-05 = 13000

- The end is found in the latest table, so the line stops short of a change that a colleague has scheduled since your base. If they've defined one of the line's own days, such as its first, that's still an overlap.
- Neighboring lines of one revision with the same formula are one change, so a `to next` line runs through them all. That includes the years of a `yearly` line whose formula has no date. To stop between them, type the end in.
- It can't also be `yearly`, and no other line may define that value on its first day.
- `expand` has no table, so it prints `to next` in place of an end.

## Limits
- A misspelled name makes a new value, for good. The only sign is "was not defined" in the report, so preview first.
- `+ 3%` adds 0.03. To raise a value by 3%, write `* 103%`.
- A file that's cut short is published as it stands, if what's left can be read.
- `publish` may rebase onto a revision that came after your preview, so its report can differ from the one that you saw.
- "Already published" prints that revision's figures as "now", even if they've since been replaced.
- An amendment that's wrong on both its base and the latest table is refused with the reason from its base.
- A signal during a commit, such as Ctrl-C, prints nothing, so run the same command again.
- `expand` prints a right-to-left mark as `�`, and publishing the expanded file keeps that.

### Size
A revision may be at most 256 MiB (268,435,456 bytes), counting its amendment and the spans that it changes as JSON. `preview` and `publish` refuse a larger one, and upload nothing. Each span repeats its formula, so a long formula whose result changes on thousands of dates can reach that. Publish it a few years at a time. A larger revision that's already published is still read, if it fits on a page.

The registry sends its revisions in pages of up to 2 GiB. Each page has 30 s to arrive, so reading a revision at the limit takes a link of about 80 Mbit/s, unless the registry compresses it.

## Exit codes
| Code | Meaning |
|-|-|
| 0 | Done. For `publish`, it's published now or was already, or it changes nothing |
| 1 | Refused, as for a gap, bands out of order, or a revision that's too large or doesn't exist |
| 2 | A wrong argument, setting or file |
| 3 | Stopped for review |
| 4 | The registry failed or is damaged, and this run published nothing |
| 5 | The commit may have been made. Run the same command again, with the file unchanged |
| 101 | A bug in this program, or lost output. If the check before a commit found the bug, nothing was published, and a `--dev` build names the value and the days |

## What you can rely on
### Proved
These hold for every amendment and every history, as the program has read them. Reading your file and fetching the revisions are only tested.

**The table stays sound.** Each value has exactly one definition on each day from its first to its last, and every set of bands ascends. Both rules are checked whenever a table or a set of bands is built or read. A gap that's reported is a real one, and bands that ascend and are in range are always accepted.

**An amendment does just what it says.** Its new table is checked before it's previewed or published, by src/audit.stet. It only passes if:
- each of your formulas is in force on all of its days, and no other definition has changed;
- a result has only changed where you defined it, or where a result that it reads has changed, and nothing has before your first day;
- each result that's new, or reads one that changed, is what its formula comes to in the new table. So a table with no result out of date never gets one, in any year.

**Nobody's change is overwritten unseen.** An amendment is never published if it overlaps a revision after its base. A `to next` line ends just before the next change in the latest table, so it only replaces days with the same formula and revision as its first.

**You get the right outcome.** If an amendment's base exists and the registry isn't damaged, it's "already published" exactly when a revision has it, so it isn't published twice. Otherwise, it stops for an overlap exactly when there is one. If there's none, it goes ahead whenever it can be calculated, leaves no gap, passes the check and isn't too large. It only "changes nothing" if the latest table already has each of its formulas on all of their days.

**`publish` says what happened.** It uploads the whole of a revision before it asks the registry to commit it, and never uploads one that's over the limit on size. It only reports a new revision if the registry confirmed it, or it was read back. It only concludes that it published nothing if each commit was never sent, lost its number to another revision, or was turned away and then wasn't among the revisions. `preview` never writes to the registry, and `expand` never uses the network.

**Old tables read back unchanged.** The table at a revision is just what was published up to there, with later changes over earlier ones. If it could be read once, it's the same whatever is added later. A revision is accepted exactly when it has the next number and matches its fingerprint. That's a hash of it and all those before it, though what the hash covers is only tested.

**The arithmetic is exact.** That covers adding, subtracting, multiplying, dividing and comparing two numbers, and rounding a result to six places, with ties going away from 0. Which of those a formula calls for is only tested. A sample's tax is each band's rate on the income inside it, to the nearest cent, and is never below 0 or above the income. It's right for every day of each period that's compared, and no day on which its bands change is left out.

### Taken on trust
- An amendment's base is really the revision that its author saw.
- Only this program publishes. So each revision's results and its list of changes are right, and it comes after its base.
- The registry keeps to [its protocol](REGISTRY.md), and a commit that it turned away can't still land later.
- The registry never loses a revision, since a base is only a number. To notice one that has dropped its latest revisions, or rewritten them and their fingerprints too, keep the last fingerprint that `history` printed.

### Only tested
- **Recalculating** is compared with a slow model, in src/model.tests. That tests which amendments are refused, circles included, that the check never stops a good one, and that the spans in a revision don't overlap or repeat what's there.
- **What a formula comes to,** including the `round` functions, is compared with Python's fractions by test/formulas.py. The check before publishing can't do that, since it uses the program's own reading and calculation of a formula.
- **Reading files, what's printed and the exit codes** are tested by examples. That includes writing out yearly lines, refusing a mistaken line, a review's list of what a new base passes over, and that a report compares with the table just before its revision.
- **Calls to the registry** are tested against fake ones. That includes their addresses, fetching and decoding every revision, and that a publication happens once and whole despite lost replies, damaged uploads, kills and authors racing.
- **Large revisions** are measured and read back by test/sizes.py, which tries one at the limit. slow/large_revisions.py, which is run by hand, tries more than a page may hold.
- **Speed** is timed by two scripts. test/many_dates.py checks that publishing takes time in proportion to the table, on twelve shapes of table. test/long_history.py checks that `show` and `publish` take time in proportion to the history, even if it's in 50,000 revisions.
