#!/usr/bin/env python3
# Checks that a revision at the limit on size is published and read back, and that one byte more is refused.
import datetime
import json
from harness import add_revision, registry, run, write_amendment

LIMIT = 268_435_456
DAYS = [datetime.date(2026, 1, 1) + datetime.timedelta(count) for count in range(200)]


def latest_size():
    return sum(len(json.dumps(registry.revisions[-1][key], separators=(",", ":"))) for key in ("amendment", "pieces"))


def padded_fee(extra_bytes):
    """Returns an amendment whose revision is that much larger than it needs to be."""
    # A space in the formula adds a byte to the amendment, and one to each day's piece. A letter in the
    # author's name adds just one byte, so those make up the remainder.
    spaces, letters = divmod(extra_bytes, 1 + len(DAYS))
    return write_amendment("A" * (1 + letters), 1, [f"fee from {DAYS[0]} to {DAYS[-1]} = daily +{' ' * spaces}1"])


add_revision([("daily", day, day, count) for count, day in enumerate(DAYS)])

# This is only published to measure it.
run("publish", padded_fee(0))
room = LIMIT - latest_size()
registry.revisions.pop()

for command in ("preview", "publish"):
    refusal = run(command, padded_fee(room + 1), exit_code=1)
    assert "be 268,435,457 bytes, and the limit is 256 MiB (268,435,456 bytes)" in refusal, refusal
    assert not registry.staged and len(registry.revisions) == 1

run("publish", padded_fee(room))
assert latest_size() == LIMIT
assert "200 = daily +" in run("show", "--on", DAYS[-1])
