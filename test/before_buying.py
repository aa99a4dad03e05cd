#!/usr/bin/env python3
"""Opens data that was saved before a study could ask about buying.

That program saved README.md's Spring bento. member0 to member11 completed it, and member12 gave five
answers. before_buying.json has its replies, and its last one when member12 went on to choose `a`.
"""
import json
import os
import subprocess
import tarfile
import urllib.request
from pathlib import Path


def call(token, method, path, body=None):
    """Raises an exception unless the reply is a 2xx."""
    headers = {"content-type": "application/json"}
    if token:
        headers["authorization"] = f"Bearer {token}"
    data = None if body is None else json.dumps(body).encode()
    request = urllib.request.Request(os.environ["URL"] + path, data, headers, method=method)
    with urllib.request.urlopen(request, timeout=60) as response:
        return json.load(response)


def log_in(name, password="a long password"):
    return call(None, "POST", "/login", {"name": name, "password": password})["token"]


saved_data = Path(__file__).parent / "saved_data"
before = json.loads((saved_data / "before_buying.json").read_text())
os.mkdir("data", 0o700)
with tarfile.open(saved_data / "before_buying.tar.gz") as saved:
    saved.extractall("data")

with open("server.log", "w") as log:
    env = dict(os.environ, DATA="data")
    server = subprocess.Popen([env["PROGRAM"]], env=env, stdout=subprocess.PIPE, stderr=log)
try:
    assert server.stdout.readline(), "the server didn't start"
    boss = log_in("boss", "boss password")
    study = "/studies/" + before["study"]["id"]
    assert call(boss, "GET", study) == dict(before["study"], ask_to_buy=False)
    assert call(boss, "GET", f"{study}/results") == before["results"]

    lunches = [{"options": it["options"], "price": it["price"]} for it in before["shares"]["lunches"]]

    # That program fitted less of what respondents have in common, so its shares were a little different.
    for lunch, share in zip(before["shares"]["lunches"], [0.6604, 0.3056, 0.034]):
        lunch["share"] = share
    assert call(boss, "POST", f"{study}/shares", {"lunches": lunches}) == before["shares"]

    members = [log_in(f"member{n}") for n in range(13)]
    assert [call(member, "GET", f"{study}/survey") for member in members] == before["surveys"]
    assert [call(member, "GET", "/points") for member in members] == before["points"]

    for pair in range(6, 16):
        reply = call(members[12], "POST", f"{study}/survey/answers", {"pair": pair, "choice": "a"})
    assert reply == before["finished"]
    assert call(members[12], "GET", "/points")["total"] == 50
except Exception:
    print(Path("server.log").read_text()[-2000:])
    raise
finally:
    server.kill()
