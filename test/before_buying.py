#!/usr/bin/env python3
"""Opens data that was saved before a study could ask about buying.

That program saved README.md's Spring bento. member0 to member11 completed it, and member12 gave five
answers. before_buying.json has its replies, and its last one when member12 went on to choose `a`.
"""
from harness import Server, admin, call, log_in, saved_replies

before = saved_replies("before_buying")
with Server(saved="before_buying"):
    boss = admin()
    study = "/studies/" + before["study"]["id"]
    assert call(boss, "GET", study) == dict(before["study"], ask_to_buy=False)
    assert call(boss, "GET", f"{study}/results") == before["results"]

    lunches = [{"options": it["options"], "price": it["price"]} for it in before["shares"]["lunches"]]

    # That program fitted less of what respondents have in common, so its shares were a little different.
    for lunch, share in zip(before["shares"]["lunches"], [0.6604, 0.3056, 0.034]):
        lunch["share"] = share
    assert call(boss, "POST", f"{study}/shares", {"lunches": lunches}) == before["shares"]

    members = [log_in(f"member{n}") for n in range(13)]
    assert [call(member, "GET", f"{study}/survey") for member in members] == before["surveys"]
    assert [call(member, "GET", "/points") for member in members] == before["points"]

    for pair in range(6, 16):
        reply = call(members[12], "POST", f"{study}/survey/answers", {"pair": pair, "choice": "a"})
    assert reply == before["finished"]
    assert call(members[12], "GET", "/points")["total"] == 50
