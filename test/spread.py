#!/usr/bin/env python3
"""Shares out the groups of a lead with 6 reports and 8 teammates, and then many in a large team."""
import collections
import sys

sys.dont_write_bytecode = True
from harness import ITEMS, SYSTEMS, Company, handing_over, hire


def shares(name, items, groups, teammates, spread):
    """Returns how many groups each colleague got, in the order in which they're asked."""
    company = Company(SYSTEMS)
    reports = ["ravi"] + [f"report{n}" for n in range(1, 6)]
    mates = ["tess"] + [f"mate{n}" for n in range(1, teammates)]
    hire(company, reports, "dana")
    hire(company, mates, "meg")
    for n in range(items):
        company.add(SYSTEMS[n % 40], f"item{n}", "document", f"Document {n}", f"project {n % groups}")

    with handing_over(company, name, "--spread", str(spread)) as handover:
        handover.run(timeout=600)
    assert not company.accounts and len(company.owners) == items and len(company.requests) == groups
    counts = collections.Counter(request["to"] for request in company.requests.values())
    return [counts[id] for id in reports + mates + ["meg", "vic"]]


assert shares("room", 460, 26, teammates=8, spread=2) == [2] * 13 + [0] * 3
assert shares("busy", 460, 26, teammates=8, spread=1) == [2] * 10 + [1] * 6

each, extra = divmod(ITEMS // 25, 208)
large = shares("large", ITEMS, ITEMS // 25, teammates=200, spread=1)
assert large == [each + 1] * extra + [each] * (208 - extra), large
