#!/usr/bin/env python3
"""Retires what the demo's company gives up, and then many items in 40 systems."""
import sys

sys.dont_write_bytecode = True
from harness import ITEMS, handing_over, large_company, sample

company = sample()
with handing_over(company, "sample", "--retire-after", "2", "--answer-within", "2s") as handover:
    summary = handover.run()

assert not company.accounts
assert summary == """\
Sign-in is suspended for dana.
Handed over:
  billing: 3 items to tess
  travel: 1 item to vic
Retired:
  legacy: 1 item, approved by meg
Accounts closed: docs, scheduler, expenses, wiki
""", summary

company = large_company(decliners=["ravi", "tess"])
with handing_over(company, "large", "--retire-after", "2") as handover:
    handover.run(timeout=600)

record = handover.record()
assert not company.accounts and list(company.owners.values()) == [None] * ITEMS
assert len(company.requests) == 2 * len(company.proposals) == 2 * len(record["proposals"])
assert [each["status"] for [each] in record["retirements"].values()] == ["done"] * ITEMS
