#!/usr/bin/env python3
"""The built server sends the record of 500 longest objections, each with five redactions, within a
second, and a kept one too. This also runs the longest passage, the most redactions and the most kept
records through the other routes."""
import json
import pathlib
import sys
import time
from collections import namedtuple

sys.path.append(str(pathlib.Path(__file__).resolve().parent.parent / "test"))
from built_server import Client, joined, pool, serving, signed_in, staff
from record_speed import ALL_MARKS, ONE_LETTER, ORDINARY, redacted_proposal, withhold

RESIDENTS = 500

# A proposal on which every resident has objected in the same text, and which has one kept record.
Hearing = namedtuple("Hearing", "on text picks disputes")


# Takes the best of three, since other work may be running.
def within_a_second(client, export, **arguments):
    times = []
    for _ in range(3):
        start = time.monotonic()
        body = client.send(export, **arguments)
        times.append(time.monotonic() - start)
    print(f"{export}: {len(body):,} bytes in {min(times):.3f} s")
    assert min(times) < 1, (export, times)
    return json.loads(body)


def check_both_records(clerk, residents, text, passages, mark_count):
    on, picks = redacted_proposal(clerk, residents, text, passages)
    disputes = within_a_second(Client(), "record/get", **on)["summaries"][0]["disputes"]
    assert [len(it["quote"]["text"]["marks"]) for it in disputes] == [mark_count] * RESIDENTS

    kept_id = clerk.call("minutes/keep", **on)
    kept = within_a_second(Client(), "minutes/get", id=kept_id, **on)["summaries"][0]
    assert kept["summary"]["disputes"] == disputes
    return Hearing(on, text, picks, disputes)


# Gives the record's last objection 20 redactions, and returns its author. The text has to be one
# letter over and over, with spaces between, so that each of the long passages matches.
def check_most_redactions(clerk, board_member, residents, hearing):
    on, text, picks, disputes = hearing
    longest = [text[: 5000 - 2 * i] for i in range(15)]
    withhold(clerk, on, max(picks, key=lambda it: it["author_id"]), longest)
    opened = within_a_second(board_member, "board/in_full", handle=disputes[-1]["handle"], **on)
    assert opened["text"] == text
    comments = within_a_second(clerk, "desk/get", **on)["comments"]
    assert max(len(it["redactions"]) for it in comments) == 20
    author = residents[int(opened["author"][1:])]
    assert within_a_second(author, "comments/mine", **on)["comment"]["text"] == text
    return author


def check_most_kept_records(clerk, residents, last_objector, hearing):
    on = hearing.on
    for _ in range(9):
        clerk.call("minutes/keep", **on)
    listed = within_a_second(Client(), "minutes/list", **on)

    # Everyone objects again, with another note, while they're on all ten.
    wording = clerk.call("desk/get", **on)["summaries"][0]["wording"]
    answer = {"seen": wording, "verdict": "partly_fair", "note": "b" * 1000}
    within_a_second(last_objector, "ratings/give", **answer, **on)
    list(pool.map(lambda it: it.call("ratings/give", **answer, **on), residents))

    last_objector.call("ratings/take_back", **on)
    kept = within_a_second(Client(), "minutes/get", id=listed[9]["id"], **on)["summaries"][0]
    assert kept["ended"] == 1
    assert kept["summary"]["disputes"] == [with_note_taken_down(it) for it in hearing.disputes[:-1]]


def with_note_taken_down(dispute):
    quote = dispute["quote"] | {"note": {"start": "", "marks": []}}
    return dispute | {"quote": quote, "is_note_taken_down": True}


def run():
    clerk = signed_in("admin")
    residents = list(pool.map(joined, [f"r{i}" for i in range(RESIDENTS)]))
    board_member = staff(clerk, "olga", "board_member")

    check_both_records(clerk, residents, *ORDINARY)
    check_both_records(clerk, residents, *ALL_MARKS)
    hearing = check_both_records(clerk, residents, *ONE_LETTER)
    last_objector = check_most_redactions(clerk, board_member, residents, hearing)
    check_most_kept_records(clerk, residents, last_objector, hearing)


with serving():
    run()
