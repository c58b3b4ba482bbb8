#!/usr/bin/env python3
"""Runs the built program on the demo's company, and kills it once while it waits for an answer."""
import os
import pathlib
import subprocess
import sys

sys.dont_write_bytecode = True
sys.path.insert(0, str(pathlib.Path(__file__).resolve().parent.parent / "demo"))
from company import sample, serving

command = [os.environ["PROGRAM"], "dana", "--answer-within", "2s", "--poll-every", "100ms"]
company = sample()
os.umask(0o022)
with serving(company, pathlib.Path(".")):
    with subprocess.Popen(command, stderr=subprocess.PIPE, text=True) as first:
        assert any("request to meg for travel: sent" in line for line in first.stderr)
        first.kill()
    assert company.people["dana"]["status"] == "suspended"
    assert [os.stat(path).st_mode & 0o777 for path in ["records", "records/dana.json"]] == [0o700, 0o600]
    os.chmod("records/dana.json", 0o640)
    run = subprocess.run(command, stdout=subprocess.PIPE, text=True, timeout=60)

assert run.returncode == 1, run
assert os.stat("records/dana.json").st_mode & 0o777 == 0o640
assert run.stdout == """\
Sign-in is suspended for dana.
Handed over:
  billing: 3 items to tess
  travel: 1 item to vic
Accounts that couldn't be safely closed:
  docs: it's empty, but a transfer that's still to come may uncover items in it
  scheduler: it's empty, but a transfer that's still to come may uncover items in it
  expenses: it's empty, but a transfer that's still to come may uncover items in it
  wiki: it still owns 1 item
    document fax (Fax gateway): no eligible colleague took it
""", run.stdout
assert list(company.accounts) == ["docs", "scheduler", "expenses", "wiki"]
asked = [(each["to"], item) for each in company.requests.values() for item in each["items"]]
assert len(asked) == len(set(asked)), asked
