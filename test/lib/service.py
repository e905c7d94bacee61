"""Starts the built server, and calls it. PROGRAM is its path, and PORT is a free port."""
import http.client
import json
import os
import subprocess
import threading
import time

PNG = b"\x89PNG\r\n\x1a\n"
RANKS = ["kingdom", "phylum", "class", "order", "family", "genus", "species"]


class Service:
    """Runs in the current folder, and is killed at the end of its `with`."""

    def __init__(self, program=None):
        self.program = program or os.environ["PROGRAM"]

    def __enter__(self):
        admin = {"ADMIN_NAME": "root", "ADMIN_PASSWORD": "a long password"}
        with open("server.log", "ab") as log:
            self.process = subprocess.Popen(
                [self.program], env=os.environ | admin, stdout=subprocess.PIPE, stderr=log
            )
        self.connections, self.headers = threading.local(), {}
        try:
            assert self.process.stdout.readline(), "the server didn't start"
            login = self.call("POST", "/login", {"name": "root", "password": admin["ADMIN_PASSWORD"]})
        except BaseException:
            self.process.kill()
            raise
        self.headers = {"authorization": "Bearer " + login["token"]}
        return self

    def __exit__(self, *_):
        self.process.kill()
        self.process.wait()

    def peak_megabytes(self):
        with open(f"/proc/{self.process.pid}/status") as status:
            return next(int(line.split()[1]) >> 10 for line in status if line.startswith("VmHWM"))

    def open(self, method, path, body=None, headers={}):
        """Returns the response, unread. A dict is sent as JSON."""
        if not hasattr(self.connections, "own"):
            self.connections.own = http.client.HTTPConnection("127.0.0.1", os.environ["PORT"], timeout=120)
        if isinstance(body, dict):
            body, headers = json.dumps(body, separators=(",", ":")), {"content-type": "application/json"}
        self.connections.own.request(method, path, body, self.headers | headers)
        return self.connections.own.getresponse()

    def call(self, method, path, body=None, headers={}, statuses=(200, 201)):
        """Returns the response's JSON."""
        response = self.open(method, path, body, headers)
        text = response.read()
        assert response.status in statuses, (method, path[:200], response.status, text[:200])
        return json.loads(text)

    def timed(self, method, path, body=None, statuses=(200, 201)):
        start = time.monotonic()
        reply = self.call(method, path, body, statuses=statuses)
        print(f"{time.monotonic() - start:7.3f} s  {method} {path[:70]}", flush=True)
        return reply

    def add_taxon(self, rank, name, parent=None):
        """Returns the new taxon's id."""
        return self.call("POST", "/taxa", {"rank": rank, "name": name, "parent": parent})["id"]

    def add_each_rank(self, name_of):
        """Adds a taxon of each rank, each inside the last, and returns their ids by rank."""
        ids, parent = {}, None
        for rank in RANKS:
            ids[rank] = parent = self.add_taxon(rank, name_of(rank), parent)
        return ids
