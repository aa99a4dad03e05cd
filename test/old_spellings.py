#!/usr/bin/env python3
"""Opens data whose studies list two spellings of what is now one ingredient.

Each study has the fillings namul, karaage, plain and salmon. The first release saved one where namul
has エビ and karaage ｴﾋﾞ. cy and di excluded エビ, and gave 2 and all 15 answers. A later program added
one with ごま油 and ごま 油. member0 to member9 excluded ごま油 and completed it. ann excluded it too, bo
excluded nothing, and each gave two answers. old_spellings.json has some of that program's replies.
"""
from harness import Server, admin, call, log_in, saved_replies


def progress(survey):
    """Her exclusions, how many she has answered, and her pair's number and fillings."""
    pair = survey["pair"]
    fillings = sorted(pair[side]["options"]["filling"] for side in "ab")
    return survey["exclude"], survey["answered"], pair["number"], fillings


before = saved_replies("old_spellings")
with Server(saved="old_spellings") as server:
    shrimp, first = ["エビ", "ｴﾋﾞ"], f"/studies/{before['first_study']}/survey"
    assert progress(call(log_in("cy"), "GET", first)) == (shrimp, 2, 4, ["plain", "salmon"])
    assert call(log_in("di"), "GET", first)["exclude"] == shrimp

    sesame, study = ["ごま油", "ごま 油"], f"/studies/{before['study']['id']}"
    boss, ann, bo = admin(), log_in("ann"), log_in("bo")
    asked = call(ann, "GET", f"{study}/survey")
    assert progress(asked) == (sesame, 2, 4, ["plain", "salmon"])

    server.kill()
    server.start()
    assert call(ann, "GET", f"{study}/survey") == asked
    undone = call(ann, "POST", f"{study}/survey/undo", {"pair": 4})
    assert progress(undone) == (sesame, 1, 5, ["plain", "salmon"])
    assert call(bo, "GET", f"{study}/survey") == before["bo"]
    assert call(boss, "GET", study) == before["study"]

    members = [log_in(f"member{n}") for n in range(10)]
    assert all(call(member, "GET", "/points")["total"] == 50 for member in members)
    del before["member9"]["worths"]["filling"]["karaage"]
    assert call(members[9], "GET", f"{study}/survey") == dict(before["member9"], exclude=sesame)

    karaage = {"options": {"filling": "karaage"}, "price": 500}
    shares = call(boss, "POST", f"{study}/shares", {"lunches": [karaage]})
    assert (shares["respondents"], shares["lunches"][0]["share"], shares["unserved"]) == (10, 0, 1)
