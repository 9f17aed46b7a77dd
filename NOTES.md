# Notes

## Rules that must always hold
1. Each value has exactly one definition on every day from its first to its last. An amendment may extend those days at either end, but not leave a gap, and there's no repeal.
2. The thresholds in a set of bands ascend strictly, and none is below 0. Its rates may fall as well as rise, and are between 0% and 100%.
3. After any amendment, every result on every day is what its formula comes to from that same revision's table. No later year is left out of date.
4. Definitions change only on the days that an amendment names. On other days, a result changes only because something that it reads has changed.
5. Nobody overwrites a change that they haven't seen: an overlap stops for review, even for a `to next` line. Two changes overlap if they define the same value on the same day, even if they say the same thing or have the same author. Reading or recalculating a value isn't defining it.
6. An amendment is published whole or not at all, and never twice. It's already published if a revision has the same author, reason, base and changes, with the `to next` ends that are found in the table which that revision went onto. So a file that an older version of this program gave other ends stops for review if it's run again.
7. Every revision that's published can always be read back unchanged, however many follow it.
8. A `to next` line never replaces a change that's scheduled to begin after its first day. It replaces only days that were last defined by the same revision, and with the same formula, as its first day. Formulas are compared letter for letter, so `20%` to `0.2` is a change.
9. Where a commit was sent but not confirmed, and the revisions can't be read to settle it, `publish` never says that it published nothing.

## Other rules that a user would notice
### Formulas
- A result is rounded only once, and other formulas use that rounded result. Numbers go up to about 9 trillion, and brackets 499 deep.
- `round` takes ties away from 0, `round_up` goes toward larger numbers, and `round_down` toward smaller ones.
- A formula's inputs have to be defined on all of its days, but `NAME on DATE` only has to be a number on that date. It's a circle, and refused, only where a value's result on some day needs that same result.
- Only what follows `on` is a date. So `2027-04-06` alone is a subtraction, which a yearly line leaves as it is, and `cpi on 2027-04-06-1` takes 1 from that day's result.

### Amendments
- One amendment can't define a value twice on the same day. Its changes are judged together, in any order. If it has several faults, it's refused for just one of them, which needn't be on the earliest day.
- A yearly line is refused for 29 February even if it stands for just one line. Its `to` date may be that day.
- If an amendment overlaps nothing but breaks a rule in the latest table, it stops for review only if it fits its own base, with its `to next` ends found in that base's table. Otherwise it's refused. One whose revision is too large is refused, even if it would have been small enough on its base.
- An amendment that changes nothing isn't published, so restating a value doesn't stop a colleague from changing it.
- The author is whatever the file says. Only the registry's token controls who may publish.

### What's printed
- Reading a table calculates nothing again. A wrong result from another program would be shown and used until an amendment defined that value or changed a result that it reads. A revision that can't be read or leaves a gap would stop every later table.
- A sample's tax is on the whole income, and isn't shared out by a period's length. Half a cent is rounded up. A sample that names no set of bands is marked so, and doesn't stop a publication. One whose `tax` isn't spelled as a name, such as `Income Tax`, makes the file wrong, and so does stop it.
- Tabs and other control characters in a formula, an author or a reason are published as written, and printed as `�`. Only `expand` prints tabs as they are.
