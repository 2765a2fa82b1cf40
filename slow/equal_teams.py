#!/usr/bin/env python3
"""Measures README.md's promise about bad luck, on 200 teams of each kind that it lists.

Set PROGRAM to the built server's full path and PORT to a free port.
"""
import pathlib
import random
import sys

sys.path.append(str(pathlib.Path(__file__).resolve().parent.parent / "test"))
from harness import WHEN, Client, Server

TEAMS = 200
CATEGORIES = ["fine", "hate", "scam", "spam", "threat"]


def decisions(seed, reviewers=8, items=4_000, per_item=3, unread=0.1, expert=False, r0_spam=None):
    rng = random.Random(seed)
    yield f"POLICY v{seed} {' '.join(CATEGORIES)}\n"
    for item in range(items):
        [right] = rng.choices(CATEGORIES, [80, 5, 5, 5, 5])
        if expert:
            yield f"EXPERT v{seed} {item} eve {right} {WHEN}\n"
        for who in rng.sample(range(reviewers), per_item):
            chance = r0_spam if r0_spam and (who, right) == (0, "spam") else unread
            chose = "fine" if rng.random() < chance else right
            yield f"VERDICT v{seed} {item} r{who} {chose} {WHEN}\n"


def blames_anyone(lead, seed):
    return any(row["habits"] != "0" for row in lead.listing(f"REVIEWERS v{seed}"))


def finds_r0s_habit(lead, seed):
    mixups = lead.listing(f"REVIEWER v{seed} r0")[1:]
    return ("spam", "fine", "habit") in [(it["right"], it["chose"], it["cause"]) for it in mixups]


def count_teams(check, **kind):
    with Server():
        lead, count = Client("lead"), 0
        for seed in range(TEAMS):
            assert set(lead.stream(list(decisions(seed, **kind)))) == {"OK"}
            count += check(lead, seed)
    print(f"{check.__name__} in {count} teams of {TEAMS}: {kind}")
    return count


for kind in [
    {},
    {"unread": 0.06},
    {"unread": 0.2},
    {"expert": True},
    {"per_item": 2},
    {"reviewers": 3, "items": 1_000},
    {"reviewers": 30},
]:
    assert 20 * count_teams(blames_anyone, **kind) <= TEAMS
assert 10 * count_teams(finds_r0s_habit, r0_spam=0.4) >= 9 * TEAMS
