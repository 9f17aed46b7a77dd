#!/usr/bin/env python3
# Times amendments to tables in which each value changes on dates of its own, as towns' rates do.
import datetime
import random
from harness import cpu_seconds, registry, write_amendment

START = datetime.date(1995, 1, 1)
STATE = [f"state from {START} = 4%"]
NEW_STATE = [f"state from {START} = 5%"]


# ## Timing

def publish(changes, base):
    return cpu_seconds("publish", write_amendment("Ann", base, changes))


def publish_in_turn(*amendments):
    """Returns the seconds that each took."""
    return [publish(changes, base) for base, changes in enumerate(amendments)]


def against_reading(seconds):
    """Publishing should take time in proportion to the table that it leaves, as reading that does."""
    # The extra second is for staging, which is a call for each value.
    return max(seconds), 20 * cpu_seconds("show") + 1


# ## Lines

def first_days(count):
    return [START + datetime.timedelta(at) for at in range(count)]


def ten_rates(name, days):
    firsts = [0, *sorted(random.sample(days, 9))]
    periods = [f"from {START + datetime.timedelta(first)} to {START + datetime.timedelta(after - 1)}"
               for first, after in zip(firsts, firsts[1:])]
    periods.append(f"from {START + datetime.timedelta(firsts[-1])}")
    return [f"{name} {period} = {random.randrange(1, 90_000) / 10_000}%" for period in periods]


def towns(count, days=range(1, 11_000)):
    return [change for at in range(count) for change in ten_rates(f"town{at}", days)]


def daily_value(days):
    return [f"daily from {day} to {day} = {day.day}" for day in days[:-1]] + [f"daily from {days[-1]} = 1"]


def uprated(name, source, last_year, days_into_2001=0):
    first = datetime.date(2001, 1, 1) + datetime.timedelta(days_into_2001)
    return [f"{name} from {START} to {first - datetime.timedelta(1)} = state",
            f"{name} from {first} yearly until {last_year} = {source} on 2000-12-31 + 1%"]


# ## Shapes
# Each starts with an empty registry, and returns the seconds that it took and the most that it may.

def many_unrelated_values():
    return against_reading(publish_in_turn(towns(3000)))


def one_value_that_many_use():
    totals = [f"total{at} from {START} = state + town{at}" for at in range(3000)]
    return against_reading(publish_in_turn(STATE, towns(3000), totals, NEW_STATE))


def one_value_that_uses_many():
    quarters = range(91, 11_000, 91)
    mean = [f"mean from {START} = ({' + '.join(f'town{at}' for at in range(1500))}) / 1500"]
    return against_reading(publish_in_turn(towns(1500, quarters), mean, towns(1500, quarters)))


def daily_value_that_its_users_never_feel():
    cap = [f"cap from {START} = min(daily, 0)"]
    fees = [f"fee{at} from {START} = cap + {at}" for at in range(3000)]
    return against_reading(publish_in_turn(daily_value(first_days(10_000)) + cap + fees))


def value_restated_daily_with_many_users():
    days = first_days(10_000)
    restated = [f"cap from {day} to {day} = {count} * 0" for count, day in enumerate(days)]
    fees = [f"fee{at} from {START} to {days[-1]} = cap + {at}" for at in range(3000)]
    return against_reading(publish_in_turn(restated, fees))


def values_that_use_each_other_on_different_days():
    ring = [f"town{at} from 1994-01-01 to 1994-12-31 = town{at + 1}" for at in range(2999)]
    ring += ["town2999 from 1994-01-01 to 1994-12-31 = 1%",
             "town2999 from 1993-01-01 to 1993-12-31 = town0",
             "town0 from 1993-01-01 to 1993-12-31 = 1%"]
    return against_reading(publish_in_turn(towns(3000) + ring))


def many_values_uprated_from_each_other():
    neighbors = [change for at in range(3000)
                 for change in uprated(f"town{at}", f"town{(at + 1) % 3000}", 2010, days_into_2001=at % 365)]
    return against_reading(publish_in_turn(STATE + neighbors, NEW_STATE))


def two_values_uprated_from_each_other_for_7000_years():
    return against_reading(publish_in_turn(STATE + uprated("a", "b", 9000) + uprated("b", "a", 9000), NEW_STATE))


def long_chain_read_on_one_date():
    chain = [f"link{at} from {START} = link{at + 1} on {START}" for at in range(3000)]
    chain += [f"link3000 from {START} = state"]
    return against_reading(publish_in_turn(STATE + chain, NEW_STATE))


def to_next_lines_over_one_formula_with_many_results():
    days = first_days(10_000)
    to_next = [f"fee from {day} to next = {day.month}" for day in reversed(days)]
    return against_reading(publish_in_turn(daily_value(days) + [f"fee from {START} = daily"], to_next))


def yearly_lines_rebased_over_others():
    def duties(first, last):
        return [f"duty{at} from {first}-01-01 to {last}-12-31 yearly until {last} = 1" for at in range(25)]

    # Both are on base 0, so the second is searched for overlaps with the first.
    return against_reading([publish(duties(2000, 5999), base=0), publish(duties(6000, 9999), base=0)])


def correction_to_a_value_that_accrues_daily():
    days = first_days(80_000)
    accrued = [f"accrued from {START} to {START} = state"]
    accrued += [f"accrued from {day} to {day} = accrued on {before} + 1" for before, day in zip(days, days[1:])]
    first, correction = publish_in_turn(STATE + accrued, NEW_STATE)

    # A correction replaces every later span, and reading lays those over again. So this is compared
    # with the first publication, and not with reading.
    return correction, 10 * first + 1


SHAPES = [
    many_unrelated_values,
    one_value_that_many_use,
    one_value_that_uses_many,
    daily_value_that_its_users_never_feel,
    value_restated_daily_with_many_users,
    values_that_use_each_other_on_different_days,
    many_values_uprated_from_each_other,
    two_values_uprated_from_each_other_for_7000_years,
    long_chain_read_on_one_date,
    to_next_lines_over_one_formula_with_many_results,
    yearly_lines_rebased_over_others,
    correction_to_a_value_that_accrues_daily,
]

random.seed(1)
too_slow = []
for shape in SHAPES:
    registry.revisions.clear()
    seconds, limit = shape()
    print(f"{seconds:6.2f} s, with a limit of {limit:6.2f} s: {shape.__name__}")
    if seconds >= limit:
        too_slow.append(shape.__name__)
assert not too_slow, too_slow
