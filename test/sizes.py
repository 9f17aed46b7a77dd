#!/usr/bin/env python3
# Checks that the demo's pages stay readable, whatever sizes of revision follow each other, and that
# the largest revision can be published and read back.
import datetime
import json
import os
import random
import urllib.request
from harness import add_revision, registry, run, write_amendment

LIMIT = 268_435_456

# The demo is given a smaller limit than REGISTRY.md's, so that this is quick.
registry.page_bytes = 100_000


def page_after(number):
    request = urllib.request.Request(f"{os.environ['REGISTRY_URL']}/revisions?after={number}",
                                     headers={"Authorization": f"Bearer {registry.token}"})
    with urllib.request.build_opener(urllib.request.ProxyHandler({})).open(request) as response:
        return response.read()


random.seed(1)
for number in range(200):
    size = random.randrange(random.choice([100, 30_000, 150_000]))
    add_revision([("rate", "2026-01-01", "9999-12-31", number)], reason="x" * size)

for number in range(200):
    page = page_after(number)
    count = len(json.loads(page)["revisions"])
    assert count == 1 or (count > 1 and len(page) <= registry.page_bytes), (number, count, len(page))
assert "Revision 200, by Ann" in run("history")


def latest_size():
    return sum(len(json.dumps(registry.revisions[-1][key], separators=(",", ":"))) for key in ("amendment", "pieces"))


def long_fee(spaces, author):
    """The fee has a piece for each day, and each repeats its formula."""
    return write_amendment(author, 1, [f"fee from {days[0]} to {days[-1]} = daily +{' ' * spaces}1"])


registry.revisions.clear()
days = [datetime.date(2026, 1, 1) + datetime.timedelta(count) for count in range(200)]
add_revision([("daily", day, day, count) for count, day in enumerate(days)])
run("publish", long_fee(0, "A"))
spaces, letters = divmod(LIMIT - latest_size(), len(days) + 1)
registry.revisions.pop()

for command in ("preview", "publish"):
    refusal = run(command, long_fee(spaces, "A" * (letters + 2)), exit_code=1)
    assert "be 268,435,457 bytes, and the limit is 256 MiB (268,435,456 bytes)" in refusal, refusal
    assert not registry.staged and len(registry.revisions) == 1

run("publish", long_fee(spaces, "A" * (letters + 1)))
assert latest_size() == LIMIT
assert "200 = daily +" in run("show", "--on", days[-1])
