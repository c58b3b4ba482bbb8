#!/usr/bin/env python3
"""Retires what the demo's company gives up, and then many items in 40 systems."""
import json
import os
import pathlib
import subprocess
import sys

sys.dont_write_bytecode = True
sys.path.insert(0, str(pathlib.Path(__file__).resolve().parent.parent / "demo"))
from company import Company, sample, serving


def run(company, name, *options):
    folder = pathlib.Path(name)
    folder.mkdir()
    command = [os.environ["PROGRAM"], "dana", "--poll-every", "100ms", "--retire-after", "2", *options]
    with serving(company, folder):
        done = subprocess.run(command, cwd=folder, capture_output=True, text=True, timeout=600)
    assert done.returncode == 0 and not company.accounts, done.stderr[-2000:]
    return done.stdout, json.loads((folder / "records/dana.json").read_text())


summary, _ = run(sample(), "sample", "--answer-within", "2s")
assert summary == """\
Sign-in is suspended for dana.
Handed over:
  billing: 3 items to tess
  travel: 1 item to vic
Retired:
  legacy: 1 item, approved by meg
Accounts closed: docs, scheduler, expenses, wiki
""", summary

# Half are in one group, and the rest in groups of 25.
count = int(os.environ.get("ITEMS", 20_000))
company = Company([f"system{n}" for n in range(40)])
for n in range(200):
    company.people[f"mate{n}"] = {"id": f"mate{n}", "manager": "meg", "status": "active"}
for n in range(count):
    system, group = ("system0", "archive") if n % 2 else (f"system{n // 2 % 40}", f"project {n // 50}")
    company.add(system, f"folder/{n}?é", "document", f"Document {n}", group)
    company.answers["ravi", group] = company.answers["tess", group] = "declined"

_, record = run(company, "large")
assert list(company.owners.values()) == [None] * count
assert len(company.requests) == 2 * len(company.proposals) == 2 * len(record["proposals"])
assert [each["status"] for [each] in record["retirements"].values()] == ["done"] * count
