"""What the scripts share: the demo's company, a large one, and a way to run the built program."""
import contextlib
import json
import os
import pathlib
import subprocess
import sys

sys.path.insert(0, str(pathlib.Path(__file__).resolve().parent.parent / "demo"))
from company import Company, sample, serving

# How many items the large runs have.
ITEMS = int(os.environ.get("ITEMS", 20_000))
SYSTEMS = [f"system{n}" for n in range(40)]


class Handover:
    """Runs `handover dana` in a folder that's set up to call a company."""

    def __init__(self, folder, options):
        self.folder = folder
        self.record_path = folder / "records/dana.json"
        self.command = [os.environ["PROGRAM"], "dana", "--poll-every", "100ms", *options]

    def start(self):
        return subprocess.Popen(self.command, cwd=self.folder, stderr=subprocess.PIPE, text=True)

    def run(self, *more_options, exit_code=0, timeout=60):
        """Runs it to its end, checks its exit code and returns its summary."""
        command = [*self.command, *more_options]
        done = subprocess.run(command, cwd=self.folder, capture_output=True, text=True, timeout=timeout)
        assert done.returncode == exit_code, (done.returncode, done.stderr[-2000:])
        return done.stdout

    def record(self):
        return json.loads(self.record_path.read_text())


@contextlib.contextmanager
def handing_over(company, name, *options):
    """Serves the company, and gives a Handover in a new folder of this name."""
    folder = pathlib.Path(name)
    folder.mkdir()
    with serving(company, folder):
        yield Handover(folder, options)


def hire(company, ids, manager):
    for id in ids:
        company.people[id] = {"id": id, "manager": manager, "status": "active"}


def large_company(decliners):
    """Half of its items are in one group and the rest in groups of 25, which the `decliners` refuse."""
    company = Company(SYSTEMS)
    hire(company, [f"mate{n}" for n in range(200)], "meg")
    for n in range(ITEMS):
        system, group = (SYSTEMS[0], "archive") if n % 2 else (SYSTEMS[n // 2 % 40], f"project {n // 50}")
        company.add(system, f"folder/{n}?é", "document", f"Document {n}", group)
        for colleague in decliners:
            company.answers[colleague, group] = "declined"
    return company
