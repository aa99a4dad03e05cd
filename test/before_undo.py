#!/usr/bin/env python3
"""Opens data that was saved before an answer could be taken back.

That program saved README.md's Spring bento. ann gave three answers, and bo 13, so her latest is a
test. before_undo.json has its last reply to each.
"""
import json
import os
import subprocess
import tarfile
import urllib.error
import urllib.request
from pathlib import Path


def call(token, method, path, body=None):
    """Returns the reply's status and its JSON."""
    headers = {"content-type": "application/json"}
    if token:
        headers["authorization"] = f"Bearer {token}"
    data = None if body is None else json.dumps(body).encode()
    request = urllib.request.Request(os.environ["URL"] + path, data, headers, method=method)
    try:
        with urllib.request.urlopen(request, timeout=60) as response:
            return response.status, json.load(response)
    except urllib.error.HTTPError as refusal:
        return refusal.code, json.load(refusal)


saved_data = Path(__file__).parent / "saved_data"
before = json.loads((saved_data / "before_undo.json").read_text())
os.mkdir("data", 0o700)
with tarfile.open(saved_data / "before_undo.tar.gz") as saved:
    saved.extractall("data")

with open("server.log", "w") as log:
    env = dict(os.environ, DATA="data")
    server = subprocess.Popen([env["PROGRAM"]], env=env, stdout=subprocess.PIPE, stderr=log)
try:
    assert server.stdout.readline(), "the server didn't start"
    path = f"/studies/{before['study']}/survey"
    for name, survey in before["surveys"].items():
        member = call(None, "POST", "/login", {"name": name, "password": "a long password"})[1]["token"]
        pair = survey["pair"]["number"]
        status, refusal = call(member, "POST", f"{path}/undo", {"pair": pair})
        assert (status, refusal["error"]) == (409, "nothing_to_undo")
        assert call(member, "GET", path) == (200, survey)

        assert call(member, "POST", f"{path}/answers", {"pair": pair, "choice": "a"})[0] == 200
        asked_again = dict(survey, pair=dict(survey["pair"], number=pair + 2))
        assert call(member, "POST", f"{path}/undo", {"pair": pair + 1}) == (200, asked_again)
except Exception:
    print(Path("server.log").read_text()[-2000:])
    raise
finally:
    server.kill()
