#!/usr/bin/env python3
"""Hands over many items in 40 systems. Half are in one group, and the rest in groups of 25."""
import sys

sys.dont_write_bytecode = True
from harness import ITEMS, handing_over, large_company

company = large_company(decliners=["ravi"])
with handing_over(company, "large") as handover:
    handover.run(timeout=600)

assert not company.accounts and list(company.owners.values()) == ["tess"] * ITEMS
transfers = handover.record()["transfers"]
assert [each["status"] for [each] in transfers.values()] == ["done"] * ITEMS
