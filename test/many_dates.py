#!/usr/bin/env python3
# Amends tables in which each value changes on dates of its own, as towns' rates do.
import datetime
import random
from harness import cpu_seconds, registry, write_amendment

random.seed(1)
START = datetime.date(1995, 1, 1)


def publish(changes, base):
    return cpu_seconds("publish", write_amendment("Ann", base, changes))


def ten_rates(name, days=range(1, 11_000)):
    firsts = [0, *sorted(random.sample(days, 9))]
    periods = [f"from {START + datetime.timedelta(first)} to {START + datetime.timedelta(after - 1)}"
               for first, after in zip(firsts, firsts[1:])]
    periods.append(f"from {START + datetime.timedelta(firsts[-1])}")
    return [f"{name} {period} = {random.randrange(1, 90_000) / 10_000}%" for period in periods]


def towns(count, **options):
    return [change for at in range(count) for change in ten_rates(f"town{at}", **options)]


def mean(count):
    return f"mean from {START} = ({' + '.join(f'town{at}' for at in range(count))}) / {count}"


state = [f"state from {START} = 4%"]
new_state = [f"state from {START} = 5%"]
totals = [f"total{at} from {START} = state + town{at}" for at in range(3000)]
quarters = range(91, 11_000, 91)
capped = [f"cap from {START} = min(daily, 0)"] + [f"fee{at} from {START} = cap + {at}" for at in range(3000)]
days = [START + datetime.timedelta(count) for count in range(10_000)]
daily = [f"daily from {day} to {day} = {day.day}" for day in days[:-1]] + [f"daily from {days[-1]} = 1"]
restated = [f"cap from {day} to {day} = {count} * 0" for count, day in enumerate(days)]
fees = [f"fee{at} from {START} to {days[-1]} = cap + {at}" for at in range(3000)]
ring = [f"town{at} from 1994-01-01 to 1994-12-31 = town{at + 1}" for at in range(2999)]
ring += ["town2999 from 1994-01-01 to 1994-12-31 = 1%", "town2999 from 1993-01-01 to 1993-12-31 = town0"]
ring += ["town0 from 1993-01-01 to 1993-12-31 = 1%"]


def uprated(name, source, last_year, first=datetime.date(2001, 1, 1)):
    return [f"{name} from {START} to {first - datetime.timedelta(1)} = state",
            f"{name} from {first} yearly until {last_year} = {source} on 2000-12-31 + 1%"]


own_day = [datetime.date(2001, 1, 1) + datetime.timedelta(at % 365) for at in range(3000)]
neighbors = [change for at in range(3000) for change in uprated(f"town{at}", f"town{(at + 1) % 3000}", 2010, own_day[at])]
chain = [f"link{at} from {START} = link{at + 1} on {START}" for at in range(3000)]
chain += [f"link3000 from {START} = state"]

# Each is a series of amendments.
SHAPES = {
    "many values that are unrelated": [towns(3000)],
    "one value that many others use": [state, towns(3000), totals, new_state],
    "one value that uses many others": [towns(1500, days=quarters), [mean(1500)], towns(1500, days=quarters)],
    "a daily value that its many users never feel": [daily + capped],
    "a value that's restated daily, and its many users": [restated, fees],
    "many values that use each other on different days": [towns(3000) + ring],
    "many values that are uprated from each other": [state + neighbors, new_state],
    "two values that are uprated from each other for 7,000 years":
        [state + uprated("a", "b", 9000) + uprated("b", "a", 9000), new_state],
    "a long chain of values that are read on one date": [state + chain, new_state],
    "many lines that run to the next, over one formula with many results":
        [daily + [f"fee from {START} = daily"], [f"fee from {day} to next = {day.month}" for day in reversed(days)]],
}

# These are all on base 0, so each is searched for overlaps with those before it.
REBASED = {
    "yearly lines that are rebased over others":
        [[f"duty{at} from {first}-01-01 to {first + 3999}-12-31 yearly until {first + 3999} = 1" for at in range(25)]
         for first in (2000, 6000)],
}

# Publishing should take time in proportion to the table that it leaves, as reading that does.
too_slow = []
for shape, amendments in (SHAPES | REBASED).items():
    registry.revisions.clear()
    seconds = max(publish(changes, 0 if shape in REBASED else at) for at, changes in enumerate(amendments))
    reading = cpu_seconds("show")
    print(f"{seconds:6.2f} s to publish, and {reading:5.2f} s to read: {shape}")
    if seconds > 20 * reading + 1:  # The extra second is for staging, which is a call for each value.
        too_slow.append(shape)
assert not too_slow, too_slow

# A correction replaces every later span, and reading lays those over again. So this one is compared
# with the first publication, and not with reading.
registry.revisions.clear()
days = [START + datetime.timedelta(count) for count in range(80_000)]
accrued = [f"accrued from {START} to {START} = state"]
accrued += [f"accrued from {day} to {day} = accrued on {before} + 1" for before, day in zip(days, days[1:])]
first, corrected = publish(state + accrued, 0), publish(new_state, 1)
print(f"{first:6.2f} s to publish, and {corrected:5.2f} s to correct: a value that accrues daily")
assert corrected < 10 * first + 1
