#!/usr/bin/env python3
# Follows the README's example over a real socket, and then has a dozen authors publish at once.
import concurrent.futures
import hashlib
import json
from harness import DEMO, registry, run, write_amendment

assert run("publish", DEMO / "opening.txt").endswith("Published as revision 1.\n")
opening = run("show")

report = run("publish", DEMO / "backdated.txt", "--samples", DEMO / "taxpayers.csv")
assert "from 2026-10-01 to 2027-04-05   4400.00   4300.00  -100.00" in report, report
assert run("publish", DEMO / "other-value.txt").endswith("revision 3, rebased from 1 onto 2.\n")
assert "also changed by Bob Roy" in run("publish", DEMO / "overlapping.txt", exit_code=3)
assert "52500 = allowance + band_width" in run("show", "--on", "2027-04-06")

months = range(1, 13)
files = [
    write_amendment(f"author{month}", 3, [f"allowance from 2030-{month:02}-01 to 2030-{month:02}-28 = {month}"])
    for month in months
]
with concurrent.futures.ThreadPoolExecutor(len(files)) as pool:
    list(pool.map(lambda file: run("publish", file), files))

assert len(registry.revisions) == 15
for month in months:
    assert f"21% over {month}, 40% over {40000 + month} " in run("show", "--on", f"2030-{month:02}-15")
assert run("show", "--revision", 1) == opening

# Another program can check the fingerprints from REGISTRY.md alone, whatever the text.
run("publish", write_amendment('Zoë "<&>"\t\\\x1b\x7f\u2028 Lee', 15, ["allowance from 2031-01-01 = 1"]))
previous = ""
for revision in registry.revisions:
    parts = [json.dumps(revision[key], separators=(",", ":"), ensure_ascii=False) for key in ("amendment", "pieces")]
    previous = hashlib.sha256("\n".join([previous, *parts]).encode()).hexdigest()
    assert revision["fingerprint"] == previous, revision

# The demo's registry refuses a part that doesn't match its fingerprint.
latest = registry.revisions[-1]
registry.staged[latest["fingerprint"], 0] = latest["pieces"][1:]
del registry.revisions[-1]
assert registry.commit(16, latest["fingerprint"], latest["amendment"], 1) == 422
registry.staged[latest["fingerprint"], 0] = latest["pieces"]
assert registry.commit(16, latest["fingerprint"], latest["amendment"], 1) == 201
