#!/usr/bin/env python3
# Follows the README's uprating and its corrections, and then corrects the first of 5,000 years.
import pathlib
import re
from harness import DEMO, registry, run, timed, write_amendment


def allowances():
    shown = [run("show", "--on", f"{year}-04-06") for year in (2027, 2028, 2029)]
    return [int(re.search(r"^allowance .* (\d+) = ", table, re.MULTILINE)[1]) for table in shown]


for name in ["opening", "backdated", "other-value", "uprating"]:
    run("publish", DEMO / f"{name}.txt")
assert allowances() == [12890, 13180, 13180]

pathlib.Path("expanded").write_text(run("expand", DEMO / "uprating.txt"))
assert run("publish", "expanded").endswith("Already published as revision 4.\n")

run("publish", DEMO / "correction.txt")
assert allowances() == [12930, 13190, 13190]

assert run("publish", DEMO / "to-next.txt").endswith("revision 6, rebased from 3 onto 5.\n")
assert run("history").endswith("  allowance from 2027-01-01 to 2027-04-05 = 13000\n")
assert allowances() == [13450, 13720, 13720]

registry.revisions.clear()
years = ["n from 2000-01-01 to 2000-12-31 = 0", "n from 2001-01-01 yearly until 7000 = n on 2000-12-31 + 1"]
for base, (changes, last) in enumerate([(years, 5000), (["n from 2000-12-31 to 2000-12-31 = 7"], 5007)]):
    with timed(f"publish and show revision {base + 1}", limit_seconds=10):
        run("publish", write_amendment("Ann", base, changes))
        assert f"from 7000-01-01  {last} = n on 6999-12-31 + 1" in run("show", "--on", "7000-01-01")
