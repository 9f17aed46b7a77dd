#!/usr/bin/env python3
# Checks that the demo's pages stay readable, whatever sizes of revision follow each other.
import json
import os
import random
import urllib.request
from harness import add_revision, registry, run

# The demo is given a smaller limit than REGISTRY.md's, so that this is quick.
registry.page_bytes = 100_000


def page_after(number):
    request = urllib.request.Request(f"{os.environ['REGISTRY_URL']}/revisions?after={number}",
                                     headers={"Authorization": f"Bearer {registry.token}"})
    with urllib.request.build_opener(urllib.request.ProxyHandler({})).open(request) as response:
        return response.read()


random.seed(1)
for number in range(200):
    size = random.randrange(random.choice([100, 30_000, 150_000]))
    add_revision([("rate", "2026-01-01", "9999-12-31", number)], reason="x" * size)

for number in range(200):
    page = page_after(number)
    count = len(json.loads(page)["revisions"])
    assert count == 1 or (count > 1 and len(page) <= registry.page_bytes), (number, count, len(page))
assert "Revision 200, by Ann" in run("history")
