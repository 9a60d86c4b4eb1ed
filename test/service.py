"""Starts the built program for a script, and calls it."""
import contextlib
import json
import os
import subprocess
import time
import urllib.error
import urllib.request

TOKEN = "a-token-for-the-test-scripts"


class Service:
    def __init__(self, port):
        self.url = f"http://127.0.0.1:{port}"

    def call(self, method, path, body=None):
        data = None if body is None else json.dumps(body).encode()
        headers = {"authorization": f"Bearer {TOKEN}", "content-type": "application/json"}
        request = urllib.request.Request(self.url + path, data, headers, method=method)
        try:
            reply = urllib.request.urlopen(request, timeout=60)
        except urllib.error.HTTPError as refusal:
            reply = refusal
        with reply:
            return reply.status, reply.read()

    def ok(self, method, path, body=None):
        status, text = self.call(method, path, body)
        assert 200 <= status < 300, (path, status, text)
        return json.loads(text or "null")

    def get(self, path):
        return self.ok("GET", path)

    def post(self, path, **fields):
        return self.ok("POST", path, fields or None)


def timed(send, path, **fields):
    start = time.monotonic()
    reply = send(path, **fields)
    print(f"{time.monotonic() - start:.2f} s {path}")
    return reply


@contextlib.contextmanager
def running(copy=0):
    port = int(os.environ["PORT"]) + copy
    settings = {**os.environ, "PORT": str(port), "ADMIN_TOKEN": TOKEN}
    process = subprocess.Popen([os.environ["PROGRAM"]], env=settings)
    service = Service(port)
    try:
        for _ in range(300):
            with contextlib.suppress(OSError):
                if service.call("GET", "/healthz")[0] == 200:
                    break
            time.sleep(0.1)
        else:
            raise SystemExit("the service didn't start")
        yield service
    finally:
        process.terminate()
        process.wait()


@contextlib.contextmanager
def stocked(stock, rooms, items=("Rice",), sailing_days=(10,)):
    """Runs the service, adds those things, and then sends the SQL in `stock` to its database.

    Each kind of thing is numbered from 1. A lab is a clean room, and the days are in March 2027.
    """
    with running() as service:
        for name in rooms:
            service.post("/rooms", name=name, kind="clean" if name.startswith("Lab") else "store")
        for name in items:
            service.post("/items", name=name, kind="food", unit="kg")
        service.post("/islands", name="Skua")
        for day in sailing_days:
            service.post("/sailings", island_id=1, departs_at=f"2027-03-{day}T08:00:00Z")
        subprocess.run(["psql", "-q", "-c", stock, os.environ["DATABASE_URL"]], check=True)
        yield service
