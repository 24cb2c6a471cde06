#!/usr/bin/env python3
"""Fails if a record of long, redacted objections, or a kept one, has become much slower to send.

It counts the server's processor time, which other work on the machine barely changes, and divides
that by the time of a fixed job, so that a slow machine passes too. slow/large_record.py times the
largest record by the clock."""
import os
import random
import time
import zlib

from built_server import Client, joined, pool, post_proposal, serving, signed_in, skip

RESIDENTS = 40

# Each sample has 5,000 characters, its five passages, and how many marks those leave.
ORDINARY = (
    "Tom Reyes had a seizure on bus 14. Ещё: 555-0142.\n" * 100,
    ["tom reyes", "reyes had", "14", "ещё", "555-0142"],
    400,
)

# A mark for every character has to fit in a request's memory.
ALL_MARKS = ("!?.,;" * 1000, list("!?.,;"), 5000)

# A search that starts over at each word would take minutes on this.
ONE_LETTER = ("a " * 2500, ["a " * count for count in [2, 3, 10, 100, 1250]], 1)

# The most that each sample's record may cost, in fixed jobs. Each is about three times what the
# gate's development build takes.
LIMITS = [(ORDINARY, 4), (ALL_MARKS, 10), (ONE_LETTER, 10)]


def withhold(clerk, on, pick, passages):
    for passage in passages:
        author = pick["author_id"]
        clerk.call("redactions/add", author_id=author, passage=passage, reason="abuse", **on)


# Returns a new proposal on which they've all objected in these words, and their comments' picks.
def redacted_proposal(clerk, residents, text, passages):
    assert len(text) == 5000
    on = post_proposal(clerk)
    list(pool.map(lambda it: it.call("comments/send", text=text, **on), residents))
    picks = [it["pick"] for it in clerk.call("desk/get", **on)["comments"]]
    wording = clerk.call("summaries/add", picks=picks, text="Sleep.", **on)
    answer = {"seen": wording, "verdict": "wrong", "note": text[:1000]}
    list(pool.map(lambda it: it.call("ratings/give", **answer, **on), residents))
    list(pool.map(lambda pick: withhold(clerk, on, pick, passages), picks))
    return on, picks


def seconds_used(process):
    with open(f"/proc/{process.pid}/stat") as file:
        fields = file.read().rpartition(")")[2].split()
    return (int(fields[11]) + int(fields[12])) / os.sysconf("SC_CLK_TCK")


def seconds_for_fixed_job(data=bytes(random.Random(1).choices(b"abcdefgh ", k=200_000))):
    start = time.process_time()
    zlib.compress(data)
    return time.process_time() - start


# The two take turns, so that both meet the same load.
def cost(server, export, **arguments):
    start, fixed = seconds_used(server), 0
    for _ in range(8):
        Client().send(export, **arguments)
        fixed += seconds_for_fixed_job()
    return (seconds_used(server) - start) / fixed


def run(server):
    clerk = signed_in("admin")
    residents = list(pool.map(joined, [f"r{i}" for i in range(RESIDENTS)]))
    for (text, passages, mark_count), limit in LIMITS:
        on, _ = redacted_proposal(clerk, residents, text, passages)
        disputes = Client().call("record/get", **on)["summaries"][0]["disputes"]
        assert [len(it["quote"]["text"]["marks"]) for it in disputes] == [mark_count] * RESIDENTS

        kept = {"id": clerk.call("minutes/keep", **on)}
        for export, arguments in [("record/get", on), ("minutes/get", on | kept)]:
            found = cost(server, export, **arguments)
            print(f"{export}, with {mark_count} marks each: {found:.1f} of at most {limit}")
            assert 0 < found <= limit, f"{export} has become much slower"


if __name__ == "__main__":
    if not os.path.exists("/proc/self/stat"):
        skip("it reads the server's processor time from /proc")
    with serving() as server:
        run(server)
