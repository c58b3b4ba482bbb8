"""A small made-up company to try the command on.

    python3 demo/company.py PROGRAM ARGUMENTS...

It serves the directory, the inbox and the systems on this machine, and runs the command against
them in a temporary folder. Then it prints the record. The scripts in test/ use it too.
"""
import contextlib
import itertools
import json
import os
import pathlib
import subprocess
import sys
import tempfile
import threading
from http.server import BaseHTTPRequestHandler, ThreadingHTTPServer
from urllib.parse import parse_qsl, unquote, urlsplit

PAGE_SIZE = 500


class Company:
    def __init__(self, systems):
        managers = {"vic": None, "meg": "vic", "dana": "meg", "tess": "meg", "ravi": "dana"}
        self.people = {
            name: {"id": name, "manager": manager, "status": "active"}
            for name, manager in managers.items()
        }
        self.accounts = {system: {} for system in systems}  # Dana's items in each, by id
        self.systems = list(systems)
        self.owners = {}  # by (system, id), of the items that have been transferred, or retired (None)
        self.hidden = {}  # by (system, id), what a transfer or a retirement uncovers
        self.answers = {}  # by (colleague, group). The others accept.
        self.requests = {}
        self.verdicts = {}  # on proposals, by (manager, group). The others approve.
        self.proposals = {}

    def add(self, system, id, kind, title, group, requesters=(), uncovered_by=None):
        item = dict(id=id, kind=kind, title=title, group=group, requesters=requesters, version="1")
        if uncovered_by:
            self.hidden[uncovered_by] = (system, item)
        else:
            self.accounts[system][id] = item

    def respond(self, method, path, query, body):
        match path[0], method, path[1:]:
            case "directory", "POST", ["people", id, "suspend"] if id in self.people:
                self.people[id]["status"] = "suspended"
                return 200, self.people[id]
            case "directory", "GET", ["people", id] if id in self.people:
                return 200, self.people[id]
            case "directory", "GET", ["people", id, "reports"]:
                return 200, [each for each in self.people.values() if each["manager"] == id]
            case "inbox", "PUT", ["requests", key]:
                return 200, {"status": self.requests.setdefault(key, body).setdefault("status", "pending")}
            case "inbox", _, ["requests", key, *action] if key in self.requests:
                return 200, {"status": self.answer(self.requests[key], self.answers, action == ["withdraw"])}
            case "inbox", "PUT", ["proposals", key]:
                return 200, {"status": self.proposals.setdefault(key, body).setdefault("status", "pending")}
            case "inbox", _, ["proposals", key, *action] if key in self.proposals:
                return 200, {"status": self.answer(self.proposals[key], self.verdicts, action == ["withdraw"])}
            case system, "GET", ["accounts", "dana", "items"]:
                return 200, self.page(system, int(query.get("cursor", 0)))
            case system, "POST", ["transfers"]:
                return self.move(system, body, body["to"]), {}
            case system, "POST", ["retirements"]:
                return self.move(system, body, None), {}
            case system, "GET", ["owner"]:
                is_danas = query["item"] in self.accounts.get(system, {})
                return 200, {"owner": "dana" if is_danas else self.owners.get((system, query["item"]))}
            case system, "DELETE", ["accounts", "dana"] if system in self.accounts:
                assert not self.accounts.pop(system), "the account still owned something"
                return 200, {}
        return 404, {}

    def answer(self, request, answers, is_withdrawal):
        if request["status"] == "pending":
            request["status"] = answers.get((request["to"], request["group"]), "accepted")
        if request["status"] == "pending" and is_withdrawal:
            request["status"] = "withdrawn"
        return request["status"]

    def page(self, system, start):
        owned = self.accounts.get(system, {})
        end = start + PAGE_SIZE
        return {
            "has_account": system in self.accounts,
            "items": list(itertools.islice(owned.values(), start, end)),
            "next": str(end) if end < len(owned) else None,
        }

    def move(self, system, order, to):
        """Transfers an item, or retires it if `to` is None."""
        item = self.accounts[system].get(order["item"])
        if item is None or item["version"] != order["version"]:
            return 409
        assert to not in item["requesters"], "they'd approve their own requests"
        assert to or not item["requesters"], "nobody would approve their requests"
        del self.accounts[system][item["id"]]
        self.owners[system, item["id"]] = to
        if (system, item["id"]) in self.hidden:
            other, uncovered = self.hidden.pop((system, item["id"]))
            self.accounts[other][uncovered["id"]] = uncovered
        return 200


@contextlib.contextmanager
def serving(company, folder):
    """Serves the company, and puts company.json and the tokens for it in the folder."""
    lock = threading.Lock()

    class Handler(BaseHTTPRequestHandler):
        protocol_version = "HTTP/1.1"
        wbufsize = -1

        def answer(self):
            url = urlsplit(self.path)
            path = [unquote(part) for part in url.path.split("/")[1:]]
            body = json.loads(self.rfile.read(int(self.headers.get("content-length", 0))) or "{}")
            status, reply = 401, {}
            if self.headers["authorization"] == f"Bearer demo-{path[0]}":
                with lock:
                    status, reply = company.respond(self.command, path, dict(parse_qsl(url.query)), body)
            encoded = json.dumps(reply).encode()
            self.send_response(status)
            self.send_header("content-length", len(encoded))
            self.end_headers()
            self.wfile.write(encoded)

        do_GET = do_PUT = do_POST = do_DELETE = answer

        def log_message(self, *_):
            pass

    class Server(ThreadingHTTPServer):
        request_queue_size = 1024

        def handle_error(self, *request):
            if not isinstance(sys.exc_info()[1], ConnectionError):  # as when the command is killed
                super().handle_error(*request)

    with Server(("127.0.0.1", 0), Handler) as server:
        base = f"http://127.0.0.1:{server.server_port}"
        config = {name: f"{base}/{name}" for name in ["directory", "inbox"]}
        config["systems"] = {name: f"{base}/{name}" for name in company.systems}
        (folder / "company.json").write_text(json.dumps(config))
        (folder / "tokens/systems").mkdir(parents=True)
        for name in ["directory", "inbox"] + [f"systems/{name}" for name in company.systems]:
            (folder / "tokens" / name).write_text(f"demo-{name.split('/')[-1]}\n")

        threading.Thread(target=server.serve_forever, daemon=True).start()
        try:
            yield
        finally:
            server.shutdown()


def sample():
    company = Company(["docs", "scheduler", "expenses", "wiki"])
    company.add("docs", "runbook", "document", "Billing runbook", "billing")
    company.add("scheduler", "invoices", "job", "Nightly invoices", "billing")
    company.add("docs", "template", "document", "Invoice template", "billing", uncovered_by=("scheduler", "invoices"))
    company.add("expenses", "travel", "approval", "Team travel", "travel", ["ravi", "tess"])
    company.add("wiki", "fax", "document", "Fax gateway", "legacy")
    company.answers["ravi", "billing"] = "declined"
    company.answers["meg", "travel"] = "pending"
    company.answers.update({(name, "legacy"): "declined" for name in company.people})
    return company


if __name__ == "__main__":
    command = [os.path.abspath(sys.argv[1]), *sys.argv[2:]]
    with tempfile.TemporaryDirectory() as name, serving(sample(), pathlib.Path(name)):
        code = subprocess.run(command, cwd=name).returncode
        for record in pathlib.Path(name).glob("records/*.json"):
            print(f"\nrecords/{record.name}:\n{record.read_text()}", end="")
    sys.exit(code)
