#!/usr/bin/env python3
"""Restores sign-in at the first of 800 retirements, or of 800 transfers, and then goes on."""
import sys

sys.dont_write_bytecode = True
from harness import Company, handing_over


class Staying(Company):
    def move(self, system, order, to):
        if not self.owners:
            self.people["dana"]["status"] = "active"
        return super().move(system, order, to)


for ravis_answer, line in [("declined", "items, approved by meg"), ("accepted", "items to ravi")]:
    company = Staying(["docs", "jobs", "spend"])
    for n in range(800):
        company.add("docs", f"a{n}", "document", f"Document {n}", "alpha")
    company.answers["ravi", "alpha"] = ravis_answer

    with handing_over(company, ravis_answer, "--retire-after", "1") as handover:
        summary = handover.run(exit_code=5)
        gone = len(company.owners)
        assert 1 <= gone <= 1 + 50, gone
        assert f"  alpha: {gone} {line}\n" in summary and "Perhaps" not in summary, summary
        assert f"  docs: it still owns {800 - gone} items\n" in summary, summary
        assert list(handover.record()["accounts"]["docs"]["items_left"]) == list(company.accounts["docs"])

        summary = handover.run("--suspend-again")
    assert f"  alpha: 800 {line}\n" in summary, summary
    assert len(company.requests) == 1 and len(company.proposals) == (ravis_answer == "declined")
