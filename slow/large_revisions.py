#!/usr/bin/env python3
# Publishes the weighted mean of many towns' rates, corrects it, and reads it all back. Each of the
# mean's pieces repeats its long formula, so a few lines make a revision of hundreds of MB.
#
#     stet build -o tmp/taxtable && PROGRAM=$PWD/tmp/taxtable PORT=8765 slow/large_revisions.py
import datetime
import os
import pathlib
import subprocess
import sys
import tempfile

sys.dont_write_bytecode = True
sys.path.insert(0, str(pathlib.Path(__file__).resolve().parent.parent / "test"))
from harness import registry, run, write_amendment

START = datetime.date(1997, 1, 1)


def publish(changes):
    """Returns whether it was published, and not refused for its size."""
    file = write_amendment("Ann", len(registry.revisions), changes)
    result = subprocess.run(
        [os.environ["PROGRAM"], "publish", file], stdout=subprocess.DEVNULL, stderr=subprocess.PIPE, text=True)
    assert result.returncode == 0 or (result.returncode == 1 and "the limit" in result.stderr), result
    assert not registry.staged
    return result.returncode == 0


def publish_means(towns, rate, households, corrections):
    """Returns how many of the mean and its corrections were published."""
    registry.revisions.clear()
    opening = [f"{households}_{at} from {START} = 1000" for at in range(towns)]
    opening += [f"{rate}_{at} from {START} to next = 1%" for at in range(towns)]
    opening += [f"{rate}_{at} from {START + datetime.timedelta(1 + at + 1000 * step)} to next = {2 + step}%"
                for at in range(towns) for step in range(10)]
    assert publish(opening)
    first = run("show")

    total = " + ".join(f"{rate}_{at} * {households}_{at}" for at in range(towns))
    later = [f"mean_rate from {START} = ({total}) / 1000000"]
    later += [f"{households}_{at} from {START} = 2000" for at in range(corrections)]
    count = sum(publish([line]) for line in later)

    assert f"Revision {count + 1}, by Ann" in run("history")
    assert run("show", "--revision", 1) == first
    assert publish(["levy from 2027-01-01 = 2%"])
    return count


with tempfile.TemporaryDirectory() as folder:
    os.chdir(folder)
    assert publish_means(1000, "property_rate", "households", corrections=2) == 2
    assert publish_means(1000, "residential_property_tax_rate_in_the_municipality",
                         "number_of_liable_households_in_the_municipality", corrections=2) == 2

    # Each of these is just under the limit, and together they're more than a page may hold.
    assert publish_means(840, "property_rate", "households", corrections=8) == 9
