#!/usr/bin/env python3
"""Renames and joins the people of a full version, whose names are as long as they can be."""
import pathlib
import sys
import time

sys.path.append(str(pathlib.Path(__file__).resolve().parent.parent / "test"))
from harness import MAX_ANSWERS, MAX_VERDICTS, WHEN, Client, Server

NAMES = ["v", "ann", "anne", "zoe", "eve", "eva"]
VERSION, ANN, ANNE, ZOE, EVE, EVA = (name.ljust(64, "x") for name in NAMES)
EACH = MAX_VERDICTS // 2
OVERLAP = EACH - 1_000


def verdict(item, name, category="fine"):
    return f"VERDICT {VERSION} {item} {name} {category} {WHEN}\n"


def load():
    """Ann and Anne have half of the verdicts each, nearly all on the same items."""
    lines = [f"POLICY {VERSION} fine spam\n"]
    lines += [verdict(item, ANN) for item in range(EACH)]
    lines += [verdict(EACH - OVERLAP + item, ANNE, "spam") for item in range(EACH)]
    lines += [f"EXPERT {VERSION} {item} {EVE} spam {WHEN}\n" for item in range(MAX_ANSWERS)]
    assert set(Client("lead").stream(lines)) == {"OK"}


def rename(old, new, expected="OK"):
    lead = Client("lead")
    started = time.monotonic()
    reply = lead.ask(f"RENAME {VERSION} {old} {new}")
    took = time.monotonic() - started
    print(f"RENAME {old.rstrip('x')} {new.rstrip('x')}: {reply[:13]} in {took:.2f} s")
    assert reply.startswith(expected) and took < 5


def check_joined():
    lead = Client("lead")
    [summary] = lead.report(f"SUMMARY {VERSION}")
    assert summary["shared"] == str(MAX_ANSWERS)
    assert summary["verdicts"] == str(MAX_VERDICTS - OVERLAP)
    assert [row["reviewer"] for row in lead.report(f"REVIEWERS {VERSION}")] == [ZOE]
    answer, only = lead.report(f"ITEM {VERSION} {MAX_ANSWERS - 1}")
    assert answer["expert"] == EVA and only == {"reviewer": ZOE, "chose": "spam"}


def check_freed_room():
    lines = [verdict(MAX_VERDICTS + item, ANN) for item in range(OVERLAP + 1)]
    replies = Client("tool").stream(lines)
    assert set(replies[:-1]) == {"OK"} and replies[-1].startswith("ERR full")
    rename(ZOE, ANN)  # She now has a million verdicts.


with Server() as server:
    load()
    assert Client("tool").ask(verdict(MAX_VERDICTS, ANN).strip()).startswith("ERR full")
    rename(ZOE, ANN, "ERR no_person")
    rename(EVE, EVA)
    rename(ANN, ZOE)
    rename(ANNE, ZOE)
    server.kill_and_restart()  # What was confirmed has to survive this.
    check_joined()
    check_freed_room()
