"""Starts the built server for a script, and calls it as an owner and as a CI runner."""
import contextlib
import gzip
import json
import os
import subprocess
import time
import urllib.error
import urllib.request

PASSWORD = "a password for scripts"
MAX_LOG_BYTES = 256 << 20
MAX_LOG_LINES = 5_000_000


def call(method, path, token=None, body=None, headers=()):
    """Returns the status and the body, which is parsed if it's JSON."""
    headers = {"accept-encoding": "gzip", **dict(headers)}
    if token:
        headers["authorization"] = f"Bearer {token}"
    if isinstance(body, dict):
        body, headers["content-type"] = json.dumps(body).encode(), "application/json"
    request = urllib.request.Request(os.environ["URL"] + path, body, headers, method=method)
    try:
        reply = urllib.request.urlopen(request, timeout=600)
    except urllib.error.HTTPError as refusal:
        reply = refusal
    data = reply.read()
    if reply.headers["content-encoding"] == "gzip":
        data = gzip.decompress(data)
    return reply.status, json.loads(data) if "json" in reply.headers.get("content-type", "") else data


class Project:
    def __init__(self):
        self.token = call("POST", "/login", body={"name": "admin", "password": PASSWORD})[1]["token"]
        self.path = "/projects/" + call("POST", "/projects", self.token, {"name": "web"})[1]["id"]
        self.key = self.send("POST", "/keys", {"label": "ci", "password": PASSWORD})["key"]

    def send(self, method, path, body=None):
        status, reply = call(method, self.path + path, self.token, body)
        assert status < 300, (method, path, status, reply)
        return reply

    def get(self, path):
        return self.send("GET", path)

    def promptly(self, path):
        start = time.monotonic()
        page = self.get(path)
        seconds = time.monotonic() - start
        assert seconds < 2, f"{path} took {seconds:.1f} s"
        return page

    def upload(self, branch, number, body, is_gzipped=False):
        headers = {"content-encoding": "gzip"} if is_gzipped else {}
        return call("POST", f"{self.path}/builds?branch={branch}&number={number}", self.key, body, headers)

    def extracted(self, upload):
        status, build = upload
        assert status == 202, upload
        return self.wait_for(build)

    def redone(self, build):
        assert self.send("POST", "/rules/apply", {"branch": build["branch"]}) == {"build_count": 1}
        return self.wait_for(build)

    def wait_for(self, build):
        deadline = time.monotonic() + 900
        while (build := self.get(f"/builds/{build['id']}"))["status"] != "extracted":
            assert time.monotonic() < deadline, f"the build is still {build['status']}"
            time.sleep(0.2)
        return build


@contextlib.contextmanager
def running_server():
    settings = {**os.environ, "ADMIN_NAME": "admin", "ADMIN_PASSWORD": PASSWORD}
    server = subprocess.Popen([os.environ["PROGRAM"]], env=settings, stdout=subprocess.PIPE)
    try:
        assert server.stdout.readline().startswith(b"ready")
        yield server
    finally:
        server.terminate()
        server.wait()


def psql(statement):
    """Runs a statement on the server's database, and returns what it prints."""
    command = ["psql", "-XAtqc", statement, os.environ["DATABASE_URL"]]
    return subprocess.run(command, check=True, stdout=subprocess.PIPE, text=True).stdout


@contextlib.contextmanager
def timed(what):
    start = time.monotonic()
    yield
    print(f"{time.monotonic() - start:7.2f} s  {what}", flush=True)
