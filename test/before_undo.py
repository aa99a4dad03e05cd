#!/usr/bin/env python3
"""Opens data that was saved before an answer could be taken back.

That program saved README.md's Spring bento. ann gave three answers, and bo 13, so her latest is a
test. before_undo.json has its last reply to each.
"""
from harness import Server, log_in, saved_replies, send

before = saved_replies("before_undo")
with Server(saved="before_undo"):
    path = f"/studies/{before['study']}/survey"
    for name, survey in before["surveys"].items():
        member = log_in(name)
        pair = survey["pair"]["number"]
        status, refusal = send(member, "POST", f"{path}/undo", {"pair": pair})
        assert (status, refusal["error"]) == (409, "nothing_to_undo")
        assert send(member, "GET", path) == (200, survey)

        assert send(member, "POST", f"{path}/answers", {"pair": pair, "choice": "a"})[0] == 200
        asked_again = dict(survey, pair=dict(survey["pair"], number=pair + 2))
        assert send(member, "POST", f"{path}/undo", {"pair": pair + 1}) == (200, asked_again)
