#!/usr/bin/env python3
# Amends tables in which each value changes on dates of its own, as towns' rates do.
import datetime
import random
import resource
from harness import registry, run, write_amendment

random.seed(1)
START = datetime.date(1995, 1, 1)


def cpu_seconds(*arguments):
    """Returns the program's own time, which a busy machine hardly changes."""
    before = resource.getrusage(resource.RUSAGE_CHILDREN)
    run(*arguments)
    after = resource.getrusage(resource.RUSAGE_CHILDREN)
    return after.ru_utime + after.ru_stime - before.ru_utime - before.ru_stime


def publish(changes):
    return cpu_seconds("publish", write_amendment("Ann", len(registry.revisions), changes))


def ten_rates(name, days=range(1, 11_000)):
    firsts = [0, *sorted(random.sample(days, 9))]
    periods = [f"from {START + datetime.timedelta(first)} to {START + datetime.timedelta(after - 1)}"
               for first, after in zip(firsts, firsts[1:])]
    periods.append(f"from {START + datetime.timedelta(firsts[-1])}")
    return [f"{name} {period} = {random.randrange(1, 90_000) / 10_000}%" for period in periods]


# 3,000 towns each add their own rate to the state's, which is then changed all the way back.
publish([f"state from {START} = 4%"])
for first in range(0, 3000, 500):
    publish([change for at in range(first, first + 500)
             for change in [*ten_rates(f"town{at}"), f"total{at} from {START} = state + town{at}"]])
seconds = publish([f"state from {START} = 5%"])
print(f"{seconds:5.1f} s to backdate the state's rate")
assert seconds < 15, seconds
