#!/usr/bin/env python3
"""The most work for EXAMPLES: a million verdicts that all dissent, at scattered times."""
import datetime
import pathlib
import random
import select
import sys

sys.path.append(str(pathlib.Path(__file__).resolve().parent.parent / "test"))
from harness import MAX_ANSWERS, MAX_VERDICTS, WHEN, Client, Server


def decisions():
    rng = random.Random(1)
    for item in range(MAX_ANSWERS):
        yield f"EXPERT v1 {item} eve spam {WHEN}\n"
        for reviewer in rng.sample(range(2_000), MAX_VERDICTS // MAX_ANSWERS):
            at = datetime.datetime(2020, 1, 2) + datetime.timedelta(days=999 * rng.random())
            yield f"VERDICT v1 {item} {reviewer:064} fine {at.isoformat()}Z\n"


with Server():
    lead, tool = Client("lead"), Client("tool")
    assert set(lead.stream(["POLICY v1 fine spam\n", "POLICY v2 a b\n", *decisions()])) == {"OK"}
    lead.report("SUMMARY v1")

    days = lead.quick_report(f"TREND v1 * * * {WHEN} 1 1000")
    assert sum(int(day["dissents"].split("/")[0]) for day in days) == MAX_VERDICTS
    last_page = lead.quick_report(f"EXAMPLES v1 * * * 10000 {MAX_VERDICTS - 9_999}")
    times = [row["time"] for row in last_page]
    assert len(times) == 9_999 and times == sorted(times, reverse=True)

    lead.socket.sendall(b"EXAMPLES v1 * * *\n")
    writes = 0
    while not select.select([lead.socket], [], [], 0)[0]:
        assert tool.ask(f"VERDICT v2 {writes} ann a {WHEN}") == "OK"
        writes += 1
    print(f"{writes} writes were confirmed during one EXAMPLES")
    assert writes >= 5, "EXAMPLES held up the writes"
