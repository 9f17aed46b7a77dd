#!/usr/bin/env python3
# Publishes a table far larger than a real one, and backdates a change through all of it.
import datetime
from harness import registry, run, timed, write_amendment

# 500 values in a chain, fed by an index that changes 100 times, and a rate that changes daily.
days = [datetime.date(1970, 1, 1) + datetime.timedelta(count) for count in range(20_000)]
daily = [f"daily from {day} to {day} = {count % 50}%" for count, day in enumerate(days)]
changes = [f"index from {year}-01-01 to {year}-12-31 = {year}" for year in range(1950, 2050)]
changes += ["step from 1950-01-01 = 1", "link0 from 1950-01-01 to 2049-12-31 = index"]
changes += [f"link{at} from 1950-01-01 to 2049-12-31 = link{at - 1} + step" for at in range(1, 500)]
changes += daily + [f"tax from {days[0]} to {days[-1]} = bands(link499: daily)"]
with timed("publish the table"):
    run("publish", write_amendment("Ann", 0, changes))
with timed("show it"):
    opening = run("show")

with open("people.csv", "w") as people:
    people.write("name,tax,income\n" + "".join(f"p{at},tax,{at * 9000}\n" for at in range(10)))
with timed("backdate a change"):
    run("publish", write_amendment("Bob", 1, ["step from 1950-01-01 = 2"]), "--samples", "people.csv")
assert len(registry.revisions[1]["pieces"]) == 1 + 499 * 100 + 20_000
with timed("show one day"):
    assert "0% over 2968 =" in run("show", "--on", "1970-01-01")
with timed("show the first revision"):
    assert run("show", "--revision", 1) == opening

with timed("stop for review"):
    run("publish", write_amendment("Cy", 0, daily), exit_code=3)
with timed("list the history"):
    run("history")
