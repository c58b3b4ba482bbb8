#!/usr/bin/env python3
"""Shares out the groups of a lead with 6 reports and 8 teammates, and then many in a large team."""
import collections
import os
import pathlib
import subprocess
import sys

sys.dont_write_bytecode = True
sys.path.insert(0, str(pathlib.Path(__file__).resolve().parent.parent / "demo"))
from company import Company, serving


def shares(name, items, groups, teammates, spread):
    """Returns how many groups each colleague got, in the order in which they're asked."""
    company = Company([f"system{n}" for n in range(40)])
    reports = ["ravi"] + [f"report{n}" for n in range(1, 6)]
    mates = ["tess"] + [f"mate{n}" for n in range(1, teammates)]
    for id in reports + mates:
        company.people[id] = {"id": id, "manager": "dana" if id in reports else "meg", "status": "active"}
    for n in range(items):
        company.add(f"system{n % 40}", f"item{n}", "document", f"Document {n}", f"project {n % groups}")

    folder = pathlib.Path(name)
    folder.mkdir()
    command = [os.environ["PROGRAM"], "dana", "--poll-every", "100ms", "--spread", str(spread)]
    with serving(company, folder):
        run = subprocess.run(command, cwd=folder, capture_output=True, text=True, timeout=600)
    assert run.returncode == 0 and not company.accounts, run.stderr[-2000:]
    assert len(company.owners) == items and len(company.requests) == groups
    counts = collections.Counter(request["to"] for request in company.requests.values())
    return [counts[id] for id in reports + mates + ["meg", "vic"]]


assert shares("room", 460, 26, teammates=8, spread=2) == [2] * 13 + [0] * 3
assert shares("busy", 460, 26, teammates=8, spread=1) == [2] * 10 + [1] * 6

count = int(os.environ.get("ITEMS", 20_000))
each, extra = divmod(count // 25, 208)
large = shares("large", count, count // 25, teammates=200, spread=1)
assert large == [each + 1] * extra + [each] * (208 - extra), large
