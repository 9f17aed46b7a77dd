#!/usr/bin/env python3
# Publishes the weighted mean of many towns' rates, corrects it, and reads it all back. Each of the
# mean's pieces repeats its long formula, so a few lines make a revision of hundreds of MB.
#
#     stet build -o tmp/taxtable && PROGRAM=$PWD/tmp/taxtable PORT=8765 slow/large_revisions.py
import datetime
import os
import pathlib
import sys
import tempfile

sys.dont_write_bytecode = True
sys.path.insert(0, str(pathlib.Path(__file__).resolve().parent.parent / "test"))
from harness import registry, run, write_amendment

START = datetime.date(1997, 1, 1)


def publish(changes, is_too_large=False):
    file = write_amendment("Ann", len(registry.revisions), changes)
    errors = run("publish", file, exit_code=1 if is_too_large else 0, keep_stdout=False)
    assert ("the limit" in errors) == is_too_large, errors
    assert not registry.staged


def check_mean(towns, rate, households, corrections, is_too_large):
    """If the mean is too large then it's refused, and only the corrections are published."""
    registry.revisions.clear()
    opening = [f"{households}_{at} from {START} = 1000" for at in range(towns)]
    opening += [f"{rate}_{at} from {START} to next = 1%" for at in range(towns)]
    opening += [f"{rate}_{at} from {START + datetime.timedelta(1 + at + 1000 * step)} to next = {2 + step}%"
                for at in range(towns) for step in range(10)]
    publish(opening)
    first = run("show")

    total = " + ".join(f"{rate}_{at} * {households}_{at}" for at in range(towns))
    publish([f"mean_rate from {START} = ({total}) / 1000000"], is_too_large)
    for at in range(corrections):
        publish([f"{households}_{at} from {START} = 2000"])

    latest = (1 if is_too_large else 2) + corrections
    assert f"Revision {latest}, by Ann" in run("history")
    assert run("show", "--revision", 1) == first
    publish(["levy from 2027-01-01 = 2%"])


with tempfile.TemporaryDirectory() as folder:
    os.chdir(folder)
    check_mean(1000, "property_rate", "households", corrections=2, is_too_large=True)
    check_mean(1000, "residential_property_tax_rate_in_the_municipality",
               "number_of_liable_households_in_the_municipality", corrections=2, is_too_large=True)

    # Each of these nine is just under the limit, and together they're more than a page may hold.
    check_mean(840, "property_rate", "households", corrections=8, is_too_large=False)
