#!/usr/bin/env python3
"""Runs the built program on the demo's company, and kills it once while it waits for an answer."""
import os
import sys

sys.dont_write_bytecode = True
from harness import handing_over, sample


def mode_of(path):
    return path.stat().st_mode & 0o777


company = sample()
os.umask(0o022)
with handing_over(company, "sample", "--answer-within", "2s") as handover:
    with handover.start() as first:
        assert any("request to meg for travel: sent" in line for line in first.stderr)
        first.kill()
    assert company.people["dana"]["status"] == "suspended"
    assert mode_of(handover.record_path.parent) == 0o700 and mode_of(handover.record_path) == 0o600
    handover.record_path.chmod(0o640)
    summary = handover.run(exit_code=1)

assert mode_of(handover.record_path) == 0o640
assert summary == """\
Sign-in is suspended for dana.
Handed over:
  billing: 3 items to tess
  travel: 1 item to vic
Accounts that couldn't be safely closed:
  docs: it's empty, but a transfer that's still to come may uncover items in it
  scheduler: it's empty, but a transfer that's still to come may uncover items in it
  expenses: it's empty, but a transfer that's still to come may uncover items in it
  wiki: it still owns 1 item
    document fax (Fax gateway): no eligible colleague took it
""", summary
assert list(company.accounts) == ["docs", "scheduler", "expenses", "wiki"]
asked = [(each["to"], item) for each in company.requests.values() for item in each["items"]]
assert len(asked) == len(set(asked)), asked
