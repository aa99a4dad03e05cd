#!/usr/bin/env python3
"""Opens data that was saved before awards were numbered.

That program saved 12 surveys of README.md's Spring bento. member0 to member11 joined and started in
that order. member1 completed first and member0 last, and only those two excluded shrimp.
"""
from harness import Server, admin, call, log_in, sign_up


def totals():
    """Completed, counted, and the share and the unserved if there's only tempura."""
    results = call(boss, "GET", f"{study}/results")
    tempura = {"options": {"filling": "tempura", "portion": "large"}, "price": 498}
    shares = call(boss, "POST", f"{study}/shares", {"lunches": [tempura]})
    return results["completed"], results["counted"], shares["lunches"][0]["share"], shares["unserved"]


def complete_without_shrimp(name):
    member = sign_up(name)
    call(member, "PUT", f"{study}/survey", {"exclude": ["shrimp"]})
    for pair in range(1, 16):
        call(member, "POST", f"{study}/survey/answers", {"pair": pair, "choice": "a"})


with Server(saved="unnumbered_awards"):
    boss = admin()
    study = "/studies/" + call(boss, "GET", "/studies")["studies"][0]["id"]
    assert totals() == (12, 10, 0.9, 0.1)
    for n in range(12):
        assert call(log_in(f"member{n}"), "GET", "/points")["total"] == 50

    # New surveys come after the old ones.
    for n in range(7):
        complete_without_shrimp(f"newcomer{n}")
    assert totals() == (19, 10, 0.9, 0.1)
    complete_without_shrimp("twentieth")
    assert totals() == (20, 20, 0.5, 0.5)
