# taxtable
A command that publishes dated changes to tax rates and thresholds. It splices an amendment, which may be backdated, into each value's timeline, and recomputes the values that are calculated from it. It stages the pieces on an HTTP registry and commits them together. If a colleague has published meanwhile, it rebases, or stops for review where the changes overlap.

## Try it
Build it, and start the demo's registry, which keeps everything in memory. [REGISTRY.md](REGISTRY.md) has the protocol that a real one needs.

    stet build -o tmp/taxtable
    python3 demo/registry.py 8765 demo &
    export REGISTRY_URL=http://127.0.0.1:8765 REGISTRY_TOKEN=demo

Then:

    tmp/taxtable publish demo/opening.txt
    tmp/taxtable preview demo/backdated.txt --samples demo/taxpayers.csv
    tmp/taxtable publish demo/backdated.txt
    tmp/taxtable publish demo/other-value.txt    # is rebased
    tmp/taxtable publish demo/overlapping.txt    # stops for review
    tmp/taxtable show --revision 1 --on 2027-01-01
    tmp/taxtable history

`preview` and `publish` print each cut span as it was and as it becomes. With `--samples`, they add each taxpayer's tax for each period that changes:

    Taxpayer  Tax            Income  Period                           Before     After   Change
    Nurse     income_tax   34000.00  from 2026-10-01 to 2027-04-05   4400.00   4300.00  -100.00
    Nurse     income_tax   34000.00  from 2027-04-06                 4620.00   4515.00  -105.00

The samples are a CSV file with the columns `name`, `tax` (which names a set of bands) and `income`.

## An amendment
    author: Ann Lee
    reason: Opening table
    base: 0

    # A period includes both of its days, and needn't have an end.
    allowance from 2026-04-06 = 12000
    basic_rate from 2026-04-06 to 2027-04-05 = 20%
    basic_rate from 2027-04-06 = 21%
    income_tax from 2026-04-06 = bands(allowance: basic_rate, allowance + 38000: 40%)

- `base` is the revision that you worked from, which `show` prints first. Later revisions are checked for changes to the same value on the same day. After a review, move the base as the message says.
- A formula has numbers, percentages, other values, `+ - * /`, brackets, `min(a, b)` and `max(a, b)`. `round(a, step)`, `round_up` and `round_down` give a multiple of the step.
- `bands(threshold: rate, …)` charges each rate from its threshold up to the next. Income below the first is free of tax.

## Exit codes
| Code | Meaning |
|-|-|
| 0 | Done. For `publish`, it's published now or was already, or it changes nothing |
| 1 | Refused, as for a gap, bands out of order or a revision that doesn't exist |
| 2 | A wrong argument, setting or file |
| 3 | Stopped for review |
| 4 | The registry failed or is damaged, and this run published nothing |
| 5 | The commit may have been made. Run the same command again, with the file unchanged |

## What's proved, and what isn't
**Proved:**
- In every table that the program builds or reads, each value has exactly one definition on each day from its first to its last. Gaps are ruled out by a check on every call.
- Splicing a piece into a timeline sets the piece's days and no others, and a table keeps every day that it's given no piece for.
- Every set of bands that's calculated or read is in ascending order, by a check each time that one is made. The tax is never below 0 or above the income.
- A commit is only sent for an amendment that isn't in the history that was read, and that overlaps nothing there after its base. It only stops for an overlap if there is one.
- A commit is only sent after the call that stages that revision has succeeded. `preview` never stages or commits.
- Adding a revision to the history leaves the earlier ones as they were.

**Checked at run time:** an amendment's pieces are tried on the latest table before they're staged. Each revision that's read has to match its fingerprint, which covers all those before it. To notice a registry that has dropped its latest revisions or rewritten their fingerprints too, keep the last fingerprint that `history` printed.

**Only tested:** that an amendment comes to the right pieces, with no dependent value left stale (against a day-by-day model); reading the files; the arithmetic and the amount of tax; what's printed; and that a publication happens once and whole, with lost replies, kills and authors racing. That last also relies on the registry keeping to its protocol.
