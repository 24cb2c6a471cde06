#!/usr/bin/env python3
"""The built server sends the record of 500 longest objections, each with five redactions, within a
second, and a kept one too. This also runs the longest passage, the most redactions and the most kept
records through the other routes."""
import json
import pathlib
import sys
import time

sys.path.append(str(pathlib.Path(__file__).resolve().parent.parent / "test"))
from built_server import Client, joined, pool, serving, signed_in, staff
from record_speed import SAMPLES, redacted_proposal, withhold

RESIDENTS = 500


# Takes the best of three, since other work may be running.
def within_a_second(client, export, **arguments):
    times = []
    for _ in range(3):
        start = time.monotonic()
        body = client.send(export, **arguments)
        times.append(time.monotonic() - start)
    print(f"{export}: {len(body):,} bytes in {min(times):.3f} s")
    assert min(times) < 1, (export, times)
    return json.loads(body)


with serving():
    clerk = signed_in("admin")
    residents = list(pool.map(joined, [f"r{i}" for i in range(RESIDENTS)]))
    olga = staff(clerk, "olga", "board_member")

    for text, passages, mark_count in SAMPLES:
        on, picks = redacted_proposal(clerk, residents, text, passages)
        disputes = within_a_second(Client(), "record/get", **on)["summaries"][0]["disputes"]
        assert [len(it["quote"]["text"]["marks"]) for it in disputes] == [mark_count] * RESIDENTS

        kept_id = clerk.call("minutes/keep", **on)
        kept = within_a_second(Client(), "minutes/get", id=kept_id, **on)["summaries"][0]
        assert kept["summary"]["disputes"] == disputes

    most = [text[: 5000 - 2 * i] for i in range(15)]
    withhold(clerk, on, max(picks, key=lambda it: it["author_id"]), most)
    opened = within_a_second(olga, "board/in_full", handle=disputes[-1]["handle"], **on)
    assert opened["text"] == text
    comments = within_a_second(clerk, "desk/get", **on)["comments"]
    assert max(len(it["redactions"]) for it in comments) == 20
    author = residents[int(opened["author"][1:])]
    assert within_a_second(author, "comments/mine", **on)["comment"]["text"] == text

    for _ in range(9):
        clerk.call("minutes/keep", **on)
    listed = within_a_second(Client(), "minutes/list", **on)

    # Everyone objects again, with another note, while they're on all ten.
    wording = clerk.call("desk/get", **on)["summaries"][0]["wording"]
    answer = {"seen": wording, "verdict": "partly_fair", "note": "b" * 1000}
    within_a_second(author, "ratings/give", **answer, **on)
    list(pool.map(lambda it: it.call("ratings/give", **answer, **on), residents))
    for it in disputes:
        it["quote"]["note"], it["is_note_taken_down"] = {"start": "", "marks": []}, True

    author.call("ratings/take_back", **on)
    kept = within_a_second(Client(), "minutes/get", id=listed[9]["id"], **on)["summaries"][0]
    assert kept["ended"] == 1 and kept["summary"]["disputes"] == disputes[:-1]
