"""What the scripts share: it starts the built program, and calls it."""
import contextlib
import json
import os
import secrets
import subprocess
import time
import urllib.error
import urllib.request


class Client:
    def __init__(self, token, id=None):
        self.token, self.id = token, id

    def call(self, method, path, body=None):
        request = urllib.request.Request(
            os.environ["URL"] + path,
            method=method,
            data=None if body is None else json.dumps(body, separators=(",", ":")).encode(),
            headers={"authorization": f"Bearer {self.token}", "content-type": "application/json"},
        )
        try:
            response = urllib.request.urlopen(request, timeout=60)
        except urllib.error.HTTPError as refusal:
            response = refusal
        return response.status, json.loads(response.read() or "null")

    def ok(self, method, path, body=None):
        status, reply = self.call(method, path, body)
        assert status < 300, (method, path, status, reply)
        return reply

    def add_account(self, name, role):
        id = self.ok("POST", "/accounts", {"name": name, "role": role})["id"]
        return Client(self.ok("POST", f"/accounts/{id}/token")["token"], id)


def wedding(needs, guests):
    return {"date": "2027-06-12", "guests": guests, "needs": needs}


class Plan:
    """A couple's wedding, whose shortlist has a new package for each (vendor, terms) of `offers`."""

    def __init__(self, planner, couple, needs, offers, guests=100):
        self.planner, self.couple = planner, couple
        self.ids = [vendor.ok("POST", "/packages", terms)["id"] for vendor, terms in offers]
        self.path = f"/weddings/{couple.ok('POST', '/weddings', wedding(needs, guests))['id']}"
        planner.ok("PUT", f"{self.path}/shortlist", {"package_ids": self.ids})

    def book(self, package_id):
        self.planner.ok("POST", f"{self.path}/bookings", {"package_id": package_id})

    def search(self, query=""):
        """Returns the report, and how many seconds it took."""
        began = time.monotonic()
        report = self.couple.ok("GET", f"{self.path}/combinations{query}")
        return report, time.monotonic() - began


@contextlib.contextmanager
def running(**settings):
    """Runs the server, and gives the planner's client."""
    token = secrets.token_hex(16)
    env = {**os.environ, "PLANNER_TOKEN": token, **settings}
    server = subprocess.Popen([os.environ["PROGRAM"]], env=env)
    try:
        for _ in range(600):
            assert server.poll() is None, "the server ended"
            with contextlib.suppress(OSError):
                urllib.request.urlopen(os.environ["URL"] + "/healthz", timeout=5)
                break
            time.sleep(0.1)
        yield Client(token)
    finally:
        server.terminate()
        server.wait()
