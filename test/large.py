#!/usr/bin/env python3
"""Hands over many items in 40 systems. Half are in one group, and the rest in groups of 25."""
import json
import os
import pathlib
import subprocess
import sys

sys.dont_write_bytecode = True
sys.path.insert(0, str(pathlib.Path(__file__).resolve().parent.parent / "demo"))
from company import Company, serving

count = int(os.environ.get("ITEMS", 20_000))
company = Company([f"system{n}" for n in range(40)])
for n in range(200):
    company.people[f"mate{n}"] = {"id": f"mate{n}", "manager": "meg", "status": "active"}
for n in range(count):
    system, group = ("system0", "archive") if n % 2 else (f"system{n // 2 % 40}", f"project {n // 50}")
    company.add(system, f"folder/{n}?é", "document", f"Document {n}", group)
    company.answers["ravi", group] = "declined"

with serving(company, pathlib.Path(".")):
    command = [os.environ["PROGRAM"], "dana", "--poll-every", "100ms"]
    run = subprocess.run(command, capture_output=True, text=True, timeout=600)

assert run.returncode == 0, run.stderr[-2000:]
assert not company.accounts and list(company.owners.values()) == ["tess"] * count
transfers = json.loads(pathlib.Path("records/dana.json").read_text())["transfers"]
assert len(transfers) == count and all(each["status"] == "done" for [each] in transfers.values())
