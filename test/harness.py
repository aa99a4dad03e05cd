"""What the scripts share. It has no #! line, so it isn't run as one of them."""
import json
import os
import subprocess
import tarfile
import urllib.error
import urllib.request
from pathlib import Path

saved_data = Path(__file__).parent / "saved_data"


class Server:
    """Runs the built program for a `with` block, and prints the end of its log if that fails.

    `saved` names an archive in saved_data/ to start from, and `settings` are environment variables.
    """

    def __init__(self, saved=None, **settings):
        self.env = dict(os.environ, DATA="data", **settings)
        if saved:
            os.mkdir("data", 0o700)
            with tarfile.open(saved_data / f"{saved}.tar.gz") as archive:
                archive.extractall("data")

    def __enter__(self):
        self.start()
        return self

    def __exit__(self, failure, *_):
        self.kill()
        if failure:
            print(log_tail())

    def start(self):
        with open("server.log", "a") as log:
            self.process = subprocess.Popen(
                [self.env["PROGRAM"]], env=self.env, stdout=subprocess.PIPE, stderr=log
            )
        assert self.process.stdout.readline(), f"the server didn't start:\n{log_tail()}"

    def kill(self):
        self.process.kill()
        self.process.wait()

    def stop(self):
        self.process.terminate()
        assert self.process.wait(30) == 0, "the server didn't stop cleanly"


def log_tail():
    return Path("server.log").read_text()[-2000:]


def saved_replies(name):
    """What the program that saved an archive replied at the time."""
    return json.loads((saved_data / f"{name}.json").read_text(encoding="utf-8"))


def send(token, method, path, body=None):
    """Returns the reply's status and its JSON."""
    headers = {"content-type": "application/json"}
    if token:
        headers["authorization"] = f"Bearer {token}"
    data = None if body is None else json.dumps(body).encode()
    request = urllib.request.Request(os.environ["URL"] + path, data, headers, method=method)
    try:
        with urllib.request.urlopen(request, timeout=120) as response:
            return response.status, json.load(response)
    except urllib.error.HTTPError as refusal:
        return refusal.code, json.load(refusal)


def call(token, method, path, body=None):
    """Returns the reply's JSON, and raises an exception unless it's a 2xx."""
    status, reply = send(token, method, path, body)
    assert 200 <= status < 300, f"{method} {path} got {status}: {reply}"
    return reply


def sign_up(name):
    return call(None, "POST", "/join", {"name": name, "password": "a long password"})["token"]


def log_in(name, password="a long password"):
    return call(None, "POST", "/login", {"name": name, "password": password})["token"]


def admin():
    return log_in("boss", "boss password")
