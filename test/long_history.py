#!/usr/bin/env python3
# Compares a history of very many revisions with the same rates in one.
import datetime
import random
from harness import add_revision, cpu_seconds, registry, write_amendment

COUNT = 50_000
NO_END = datetime.date.max


def day(number):
    return datetime.date(1997, 1, 1) + datetime.timedelta(number - 1)


def rates(first, last, number):
    return [(name, first, last, number) for name in ("fx0", "fx1")]


def seconds_with(revisions):
    """Returns how long it takes to show one day, and to publish one line."""
    registry.revisions.clear()
    for lines in revisions:
        add_revision(lines)
    line = f"fx1 from {day(COUNT + 1)} to next = 0"
    seconds = [cpu_seconds("show", "--on", "2010-01-01"),
               cpu_seconds("publish", write_amendment("Ann", len(revisions), [line]))]
    [change] = registry.revisions[len(revisions)]["amendment"]["changes"]
    assert change["period"]["last"] == str(NO_END), change
    return seconds


numbers = range(1, COUNT + 1)
single_days = [rates(day(n), day(n) if n < COUNT else NO_END, n) for n in numbers]
shuffled = random.Random(1).sample(single_days, COUNT)

HISTORIES = {
    "each day's rates have no end": [rates(day(n), NO_END, n) for n in numbers],
    "each revision adds the day after": single_days,
    "each revision adds the day before": single_days[::-1],
    "the days are corrected in any order": [rates(day(1), NO_END, 0), *shuffled],
    "each revision lies inside the one before":
        [rates(day(n), day(COUNT + 1 - n), n) for n in numbers[:COUNT // 2]],
}

in_one = seconds_with([sorted(line for lines in single_days for line in lines)])
print(f"{in_one[0]:6.2f} s to show, and {in_one[1]:6.2f} s to publish: one revision")
too_slow = []
for shape, revisions in HISTORIES.items():
    in_many = seconds_with(revisions)
    print(f"{in_many[0]:6.2f} s to show, and {in_many[1]:6.2f} s to publish: {shape}")
    if any(many > 3 * one + 1 for many, one in zip(in_many, in_one)):
        too_slow.append(shape)
assert not too_slow, too_slow
