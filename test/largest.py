#!/usr/bin/env python3
"""Runs the largest studies that the limits allow through the built server, and kills it midway."""
import time
from concurrent.futures import ThreadPoolExecutor

from harness import Server, admin, call, sign_up

slowest = {}


def timed(token, method, path, body=None):
    began = time.monotonic()
    reply = call(token, method, path, body)
    route = f"{method} {path.split('/')[-1]}"
    slowest[route] = max(slowest.get(route, 0), time.monotonic() - began)
    return reply


def name(*parts):
    return "-".join(map(str, parts)).ljust(80, ".")


def options(picks):
    return {name("feature", feature): name("option", option) for feature, option in picks}


def largest_study(is_sparse, ask_to_buy):
    """Has 960,000 lunches. If it's sparse, only 20 can be made, so every one has to be tried."""
    sizes = [1] * 6 + [20, 20, 20, 6]
    features = [
        {
            "name": name("feature", f),
            "options": [
                {"name": name("option", o), "ingredients": [name(f, o, i) for i in range(30)]}
                for o in range(size)
            ],
        }
        for f, size in enumerate(sizes)
    ]
    prices = [50_000 * n for n in range(1, 21)]

    narrow = [{"options": options([(f, o)])} for f in (6, 7, 9) for o in range(1, sizes[f])]
    narrow.append({"options": options([(0, 0)]), "price_below": prices[-1]})

    # These nearly match every lunch, which makes them the slowest to try.
    slow = [
        {"options": options([(f, 0) for f in range(6)] + [(6, 1 + n % 19), (7, n // 19), (8, 0)])}
        for n in range(200)
    ]
    return {
        "title": name("title"),
        "features": features,
        "prices": prices,
        "impossible": slow[len(narrow) :] + narrow if is_sparse else slow,
        "learning_pairs": 40,
        "test_pairs": 10,
        "points": 1_000_000,
        "ask_to_buy": ask_to_buy,
    }


def answer(token, study, count, ask_to_buy):
    """Gives each answer twice, and takes back the first, unless it completes the survey."""
    survey = timed(token, "GET", f"{study}/survey")
    for _ in range(count):
        choice = {"pair": survey["pair"]["number"], "choice": "ab"[survey["answered"] % 2]}
        if ask_to_buy:
            choice["would_buy"] = survey["answered"] % 3 > 0
        asked = survey
        survey = timed(token, "POST", f"{study}/survey/answers", choice)
        if survey["status"] == "asking":
            again = dict(choice, pair=choice["pair"] + 2)
            undone = timed(token, "POST", f"{study}/survey/undo", {"pair": survey["pair"]["number"]})
            assert undone == dict(asked, pair=dict(asked["pair"], number=again["pair"]))
            survey = timed(token, "POST", f"{study}/survey/answers", again)
    return survey


def run_study(server, boss, members, is_sparse, ask_to_buy=False):
    published = timed(boss, "POST", "/studies", largest_study(is_sparse, ask_to_buy))
    study = f"/studies/{published['id']}"

    # The first member excludes nothing, and the second all but one option of the large features.
    most = [name(f, o, i) for f in (6, 7, 9) for o in range(1, 20 if f < 9 else 6) for i in range(30)]
    timed(members[0], "PUT", f"{study}/survey", {"exclude": []})
    for member in members[1:]:
        timed(member, "PUT", f"{study}/survey", {"exclude": most})

    with ThreadPoolExecutor() as pool:
        halfway = list(pool.map(lambda member: answer(member, study, 25, ask_to_buy), members))
        server.kill()
        server.start()
        assert [timed(member, "GET", f"{study}/survey") for member in members] == halfway
        ends = list(pool.map(lambda member: answer(member, study, 25, ask_to_buy), members))
    assert all(end["status"] == "complete" for end in ends)

    results = timed(boss, "GET", f"{study}/results")
    assert results["completed"] == results["counted"] == len(members)
    assert sum(results["tests"].values()) == 10 * len(members)
    if ask_to_buy:
        assert sum(results["buy_tests"].values()) == 10 * len(members)

    lunches = [
        {"options": options((f, n if f == 8 else 0) for f in range(10)), "price": 1_000_000}
        for n in range(20)
    ]
    shares = timed(boss, "POST", f"{study}/shares", {"lunches": lunches})
    parts = [lunch["share"] for lunch in shares["lunches"]]
    if ask_to_buy:
        parts.append(shares["no_purchase"])
    assert sum(round(part * 10_000) for part in parts) == 10_000


with Server(ADMIN_NAME="boss", ADMIN_PASSWORD="boss password") as server:
    boss = admin()
    members = [sign_up(f"member{n}") for n in range(10)]
    run_study(server, boss, members, is_sparse=False)
    run_study(server, boss, members, is_sparse=True)
    run_study(server, boss, members, is_sparse=False, ask_to_buy=True)
    assert all(timed(member, "GET", "/points")["total"] == 3_000_000 for member in members)

    server.stop()
    for route, seconds in slowest.items():
        print(f"{route}: at most {seconds:.3f} s")
