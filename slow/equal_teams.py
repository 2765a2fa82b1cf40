#!/usr/bin/env python3
"""Measures README.md's promise about bad luck, on 200 teams of each kind that it lists.

Set PROGRAM to the built server's full path and PORT to a free port.
"""
import os
import pathlib
import random
import sys
import tempfile

sys.path.append(str(pathlib.Path(__file__).resolve().parent.parent / "test"))
from run import WHEN, Client, start_server

TEAMS = 200
CATEGORIES = ["fine", "hate", "scam", "spam", "threat"]


def decisions(seed, reviewers=8, items=4_000, per_item=3, unread=0.1, expert=False, r0_spam=None):
    rng = random.Random(seed)
    yield f"POLICY v{seed} {' '.join(CATEGORIES)}\n"
    for item in range(items):
        [right] = rng.choices(CATEGORIES, [80, 5, 5, 5, 5])
        if expert:
            yield f"EXPERT v{seed} {item} eve {right} {WHEN}\n"
        for who in rng.sample(range(reviewers), per_item):
            chance = r0_spam if r0_spam and (who, right) == (0, "spam") else unread
            chose = "fine" if rng.random() < chance else right
            yield f"VERDICT v{seed} {item} r{who} {chose} {WHEN}\n"


def listing(lead, request):
    count = int(lead.ask(request).removeprefix("OK "))
    return [lead.replies.readline().strip() for _ in range(count)]


def blames_anyone(lead, seed):
    return any(" habits=0 " not in line for line in listing(lead, f"REVIEWERS v{seed}"))


def finds_r0s_habit(lead, seed):
    lines = listing(lead, f"REVIEWER v{seed} r0")
    return any(it.startswith("right=spam chose=fine ") and it.endswith("=habit") for it in lines)


def count_teams(check, **kind):
    with tempfile.TemporaryDirectory() as folder:
        os.environ["DATA"] = f"{folder}/data"
        server = start_server()
        try:
            lead, count = Client("lead"), 0
            for seed in range(TEAMS):
                assert set(lead.stream(list(decisions(seed, **kind)))) == {"OK"}
                count += check(lead, seed)
        finally:
            server.kill()
            server.wait()
    print(f"{check.__name__} in {count} teams of {TEAMS}: {kind}")
    return count


for kind in [
    {},
    {"unread": 0.06},
    {"unread": 0.2},
    {"expert": True},
    {"per_item": 2},
    {"reviewers": 3, "items": 1_000},
    {"reviewers": 30},
]:
    assert 20 * count_teams(blames_anyone, **kind) <= TEAMS
assert 10 * count_teams(finds_r0s_habit, r0_spam=0.4) >= 9 * TEAMS
