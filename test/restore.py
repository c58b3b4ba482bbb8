#!/usr/bin/env python3
"""Restores sign-in at the first of 800 retirements, or of 800 transfers, and then goes on."""
import json
import os
import pathlib
import subprocess
import sys

sys.dont_write_bytecode = True
sys.path.insert(0, str(pathlib.Path(__file__).resolve().parent.parent / "demo"))
from company import Company, serving


class Staying(Company):
    def move(self, system, order, to):
        if not self.owners:
            self.people["dana"]["status"] = "active"
        return super().move(system, order, to)


for ravis_answer, line in [("declined", "items, approved by meg"), ("accepted", "items to ravi")]:
    company = Staying(["docs", "jobs", "spend"])
    for n in range(800):
        company.add("docs", f"a{n}", "document", f"Document {n}", "alpha")
    company.answers["ravi", "alpha"] = ravis_answer

    folder = pathlib.Path(ravis_answer)
    folder.mkdir()
    command = [os.environ["PROGRAM"], "dana", "--poll-every", "100ms", "--retire-after", "1"]
    with serving(company, folder):
        run = subprocess.run(command, cwd=folder, capture_output=True, text=True, timeout=60)
        gone = len(company.owners)
        assert run.returncode == 5 and 1 <= gone <= 1 + 50, (gone, run.stderr)
        assert f"  alpha: {gone} {line}\n" in run.stdout and "Perhaps" not in run.stdout, run.stdout
        assert f"  docs: it still owns {800 - gone} items\n" in run.stdout, run.stdout
        record = json.loads((folder / "records/dana.json").read_text())
        assert list(record["accounts"]["docs"]["items_left"]) == list(company.accounts["docs"])

        command.append("--suspend-again")
        run = subprocess.run(command, cwd=folder, capture_output=True, text=True, timeout=60)
    assert run.returncode == 0 and f"  alpha: 800 {line}\n" in run.stdout, run
    assert len(company.requests) == 1 and len(company.proposals) == (ravis_answer == "declined")
