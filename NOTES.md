# Notes

## Open questions about the spec
1. **Is a shared dependent an overlap?** Two changes overlap if they define the same value on the same day. If they define different values that feed a third, or one defines a value that the other only recomputed, the later one is rebased and everything is recomputed. It stops for review only if the two together break a rule, such as the order of bands.
2. **Can authors overlap with themselves?** The spec speaks of two authors. An overlap stops for review whoever wrote it, since an old draft could otherwise undo its own author's newer correction.
3. **What ascends in a set of bands?** The thresholds do, strictly. Rates may fall as well as rise. The spec gives no ranges, but a threshold below 0 or a band's rate outside 0% to 100% is refused, so that `20` typed for `20%` can't tax someone more than they earn.
4. **Which days are covered?** Every day from a value's first to its last. An amendment may extend that at either end, but not leave a gap. The spec has no repeal, so a covered day stays covered.
5. **Which registry?** The spec names no protocol, so REGISTRY.md defines a small one. It has the registry check each commit's fingerprint, since a revision that's damaged on its way could never be taken back.
6. **Should a base name a fingerprint?** It's only a number. If a registry is restored from a backup and loses revision 2, and a colleague then publishes a new revision 2, a draft with `base: 2` overwrites that with no review. Only a fingerprint that someone kept shows the loss. The alternative is to have authors copy part of the fingerprint into each amendment.
7. **Should restating a value be recorded?** An amendment that changes nothing isn't published. So if one author freezes a rate, and another then raises it from the same base, there's no review, though in the other order there is. The alternative is a revision with no pieces.
8. **Will other programs publish?** Their revisions are trusted. A wrong result is shown and used, and an overlap is found from the changes that a revision lists, even if its pieces do more. A revision that can't be read, has bands out of order or leaves a gap stops every later table and publication for good. The alternatives are a registry that checks these rules, or a way to set a revision aside.
9. **Should an amendment mark its end?** A file that's cut short at `= 12`, from `= 12000`, is published as it stands. Only a preview would show that.

## Rules that must always hold
1. Each value has exactly one definition on every covered day.
2. Tax bands are always in ascending order.
3. An amendment changes only the days that it names, and no calculated value is left out of date.
4. Nobody overwrites a change that they haven't seen: an overlap stops for review.
5. An amendment is published whole or not at all, and never twice.
6. What was published earlier can always be read back unchanged.

## Other rules that a user would notice
- A formula is calculated exactly, and its result is rounded once to six places, with ties going away from 0. Other formulas use that rounded result. Numbers go up to about 9 trillion, and brackets 499 deep.
- `round` takes ties away from 0, `round_up` goes toward larger numbers, and `round_down` toward smaller ones.
- A formula's inputs have to be defined on all of its days. No value may be calculated from itself on any one day.
- One amendment can't define a value twice on the same day. Its changes are judged together, in any order.
- Reading a table calculates nothing again. So a wrong result that another program has published is shown as it is, and doesn't stop an amendment. It stays until one defines that value, or something that it's calculated from, on those days.
- Two changes overlap even if they say the same thing.
- An amendment counts as already published if a revision has the same author, reason, base and changes.
- The author is whatever the file says. Only the registry's token controls who may publish.
- A sample's tax is on the whole income, isn't shared out by a period's length, and is rounded to the nearest cent, with half going up. A sample that names no set of bands is marked so, and doesn't stop a publication. One whose `tax` isn't spelled as a name, such as `Income Tax`, makes the file wrong, and so does stop it.
- An amendment with several faults is refused for just one of them, which needn't be on the earliest day.
- Tabs and other control characters in a formula, an author or a reason are published as written, and printed as `�`.
