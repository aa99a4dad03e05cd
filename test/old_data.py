#!/usr/bin/env python3
"""Opens data that was saved before awards were numbered.

That program saved 12 surveys of README.md's Spring bento. member0 to member11 joined and started in
that order. member1 completed first and member0 last, and only those two excluded shrimp.
"""
import json
import os
import subprocess
import tarfile
import urllib.request
from pathlib import Path


def call(token, method, path, body=None):
    """Raises an exception unless the reply is a 2xx."""
    headers = {"content-type": "application/json"}
    if token:
        headers["authorization"] = f"Bearer {token}"
    data = None if body is None else json.dumps(body).encode()
    request = urllib.request.Request(os.environ["URL"] + path, data, headers, method=method)
    with urllib.request.urlopen(request, timeout=60) as response:
        return json.load(response)


def token_from(path, name, password="a long password"):
    return call(None, "POST", path, {"name": name, "password": password})["token"]


def totals():
    """Completed, counted, and the share and the unserved if there's only tempura."""
    results = call(boss, "GET", f"{study}/results")
    tempura = {"options": {"filling": "tempura", "portion": "large"}, "price": 498}
    shares = call(boss, "POST", f"{study}/shares", {"lunches": [tempura]})
    return results["completed"], results["counted"], shares["lunches"][0]["share"], shares["unserved"]


def complete_without_shrimp(name):
    member = token_from("/join", name)
    call(member, "PUT", f"{study}/survey", {"exclude": ["shrimp"]})
    for pair in range(1, 16):
        call(member, "POST", f"{study}/survey/answers", {"pair": pair, "choice": "a"})


os.mkdir("data", 0o700)
with tarfile.open(Path(__file__).parent / "saved_data" / "unnumbered_awards.tar.gz") as saved:
    saved.extractall("data")

with open("server.log", "w") as log:
    env = dict(os.environ, DATA="data")
    server = subprocess.Popen([env["PROGRAM"]], env=env, stdout=subprocess.PIPE, stderr=log)
try:
    assert server.stdout.readline(), "the server didn't start"
    boss = token_from("/login", "boss", "boss password")
    study = "/studies/" + call(boss, "GET", "/studies")["studies"][0]["id"]
    assert totals() == (12, 10, 0.9, 0.1)
    for n in range(12):
        assert call(token_from("/login", f"member{n}"), "GET", "/points")["total"] == 50

    # New surveys come after the old ones.
    for n in range(7):
        complete_without_shrimp(f"newcomer{n}")
    assert totals() == (19, 10, 0.9, 0.1)
    complete_without_shrimp("twentieth")
    assert totals() == (20, 20, 0.5, 0.5)
except Exception:
    print(Path("server.log").read_text()[-2000:])
    raise
finally:
    server.kill()
