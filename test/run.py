#!/usr/bin/env python3
"""Runs the built server on a made-up team, whose faults we know, and checks what it reports.

The test runner sets PROGRAM and PORT. The arguments set the size, for slow/largest.sh:

    run.py [VERDICTS REVIEWERS CATEGORIES VERDICTS_PER_ITEM]
"""
import functools
import random
import sys
import threading
import time

from harness import MAX_ANSWERS, MAX_VERDICTS, WHEN, Client, Server

VERDICTS, REVIEWERS, CATEGORIES, PER_ITEM = map(int, sys.argv[1:] or [MAX_VERDICTS, 40, 8, 4])
ITEMS = VERDICTS // PER_ITEM


@functools.cache
def made_up_decisions():
    """Everyone calls 30% of c1 "c2", r0 calls 60% of c3 "c0", and anyone may slip."""
    rng = random.Random(1)
    lines = []
    for item in range(ITEMS):
        truth = rng.randrange(4 if rng.random() < 0.8 else CATEGORIES)
        if item % 100 == 0:
            lines.append(f"EXPERT v1 {item} eve c{truth} {WHEN}\n")
        for reviewer in rng.sample(range(REVIEWERS), PER_ITEM):
            choice = truth
            if rng.random() < 0.03:
                choice = rng.randrange(CATEGORIES)
            elif truth == 1 and rng.random() < 0.3:
                choice = 2
            elif truth == 3 and reviewer == 0 and rng.random() < 0.6:
                choice = 0
            lines.append(f"VERDICT v1 {item} r{reviewer} c{choice} {WHEN}\n")
    return lines


def load():
    categories = " ".join(f"c{i}" for i in range(CATEGORIES))
    assert Client("lead").ask(f"POLICY v1 {categories}") == "OK"
    lines = made_up_decisions()
    started = time.monotonic()
    replies = []

    def send(part):
        replies.extend(Client("tool").stream(part))

    tools = [threading.Thread(target=send, args=[lines[i::4]]) for i in range(4)]
    for tool in tools:
        tool.start()
    for tool in tools:
        tool.join()
    assert replies == ["OK"] * len(lines)
    print(f"{len(lines)} decisions in {time.monotonic() - started:.1f} s")


def check_reports():
    lead = Client("lead")
    [summary] = lead.report("SUMMARY v1")
    print(summary)
    assert (summary["shared"], summary["verdicts"]) == (str(ITEMS), str(VERDICTS))
    assert [(row["a"], row["b"]) for row in lead.report("PAIRS v1")] == [("c1", "c2")]
    assert len(lead.report("REVIEWERS v1")) == REVIEWERS
    habits = [row for row in lead.report("REVIEWER v1 r0")[1:] if row["cause"] == "habit"]
    assert [(row["right"], row["chose"]) for row in habits] == [("c3", "c0")]
    assert len(lead.report("DOUBTS v1 10000")) == min(int(summary["doubts"]), 10_000)
    assert len(lead.report("ITEM v1 1")) == 1 + PER_ITEM


def check_dissents():
    lead = Client("lead")
    for subject in ["* * *", "r0 c3 c0"]:
        days = lead.quick_report(f"TREND v1 {subject} {WHEN} 1 1000")
        assert [day["dissents"] for day in days[1:]] == ["0/0"] * 999
        dissents, counted = map(int, days[0]["dissents"].split("/"))
        if subject == "* * *":
            assert counted == VERDICTS
        else:
            assert float(days[0]["rate"][:-1]) > 40 and float(days[0]["others"][:-1]) < 5
        assert len(lead.quick_report(f"EXAMPLES v1 {subject} 10000")) == min(dissents, 10_000)
        assert len(lead.quick_report(f"EXAMPLES v1 {subject} 10000 {dissents - 1}")) == 1


def check_quotas():
    tool = Client("tool")
    if VERDICTS == MAX_VERDICTS:
        assert tool.ask(f"VERDICT v1 {ITEMS} r0 c0 {WHEN}").startswith("ERR full")
        judge = Client("lead").report("ITEM v1 1")[1]["reviewer"]
        assert tool.ask(f"VERDICT v1 1 {judge} c0 {WHEN}") == "OK", "a correction needs no room"
    assert Client("lead").ask("POLICY v2 a b") == "OK"
    replies = tool.stream([f"EXPERT v2 {item} eve a {WHEN}\n" for item in range(MAX_ANSWERS + 1)])
    assert replies[:-1] == ["OK"] * MAX_ANSWERS and replies[-1].startswith("ERR full")
    assert tool.ask(f"EXPERT v2 0 eve b {WHEN}") == "OK", "a correction needs no room"


def check_join():
    """The verdicts that give way in a join leave room for others."""
    lead = Client("lead")
    for request in ["RENAME v1 r0 al", "RENAME v1 r1 al", "RENAME v1 eve eva"]:
        started = time.monotonic()
        assert lead.ask(request) == "OK"
        print(f"{request}: {time.monotonic() - started:.2f} s")
        assert time.monotonic() - started < 2, f"{request} took over two seconds"

    items = [line.split()[2] for line in made_up_decisions() if " r0 " in line or " r1 " in line]
    overlap = len(items) - len(set(items))
    assert lead.report("SUMMARY v1")[0]["verdicts"] == str(VERDICTS - overlap)
    names = {row["reviewer"] for row in lead.report("REVIEWERS v1")}
    assert names == {"al"} | {f"r{i}" for i in range(2, REVIEWERS)}
    assert lead.report("ITEM v1 0")[0]["expert"] == "eva"
    if VERDICTS == MAX_VERDICTS:
        lines = [f"VERDICT v1 {ITEMS + i} r1 c0 {WHEN}\n" for i in range(overlap + 1)]
        replies = lead.stream(lines)
        assert replies[:-1] == ["OK"] * overlap and replies[-1].startswith("ERR full")


with Server() as server:
    load()
    server.kill_and_restart()  # What was confirmed has to survive this.
    check_reports()
    check_dissents()
    check_quotas()
    check_join()
    server.stop()
