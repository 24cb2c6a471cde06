#!/usr/bin/env python3
"""The built server sends the record of 500 longest objections, each with five redactions, within a
second. This also runs the longest passage, and the most redactions, through the other routes."""
import http.client
import json
import os
import re
import subprocess
import tempfile
import time
import uuid
from concurrent.futures import ThreadPoolExecutor

PORT = int(os.environ["PORT"])
PASSWORD = "a-long-password"
RESIDENTS = 500

# Each has 5,000 characters, its five passages, and how many marks those leave.
SAMPLES = [
    (
        "Tom Reyes had a seizure on bus 14. Call 555-0142.\n" * 100,
        ["tom reyes", "reyes had", "seizure", "14", "555-0142"],
        400,
    ),
    (
        "Том Рейес заболел в автобусе 14. Звоните Ñandú 55\n" * 100,
        ["том рейес", "рейес заболел", "автобусе", "14", "ñandú"],
        400,
    ),
    # A search that starts over at each word would take minutes on this.
    ("a " * 2500, ["a " * count for count in [2, 3, 10, 100, 1250]], 1),
]


class Client:
    cookie = ""

    def send(self, export, **arguments):
        connection = http.client.HTTPConnection("127.0.0.1", PORT, timeout=60)
        headers = {
            "Content-Type": "application/json",
            "Idempotency-Key": str(uuid.uuid4()),
            "Cookie": self.cookie,
        }
        connection.request("POST", f"/_calls/{export}", json.dumps(arguments), headers)
        reply = connection.getresponse()
        body = reply.read()
        connection.close()
        assert reply.status == 200, (export, reply.status, body[:300])
        self.cookie = reply.getheader("Set-Cookie", self.cookie).split(";")[0]
        return body

    def call(self, export, **arguments):
        return json.loads(self.send(export, **arguments))

    # Takes the best of three, since other scripts may be running.
    def call_within_a_second(self, export, **arguments):
        times = []
        for _ in range(3):
            start = time.monotonic()
            body = self.send(export, **arguments)
            times.append(time.monotonic() - start)
        print(f"{export}: {len(body):,} bytes in {min(times):.3f} s")
        assert min(times) < 1, (export, times)
        return json.loads(body)


def wait_for(log, pattern, count=1):
    for _ in range(600):
        with open(log, encoding="utf-8", errors="replace") as lines:
            found = re.findall(pattern, lines.read())
        if len(found) >= count:
            return found
        time.sleep(0.1)
    raise AssertionError(f"the log has {len(found)} of {count} lines like {pattern}")


def join_all(names, log, pool):
    def join(name, code=None):
        client = Client()
        email = f"{name}@example.com"
        client.call("account/join", name=name, email=email, password=PASSWORD, code=code)
        return client

    list(pool.map(join, names))
    mailed = r'to "(\w+)@example.com": "Your code to join"\n.*mail: +(\S+)'
    codes = dict(wait_for(log, mailed, len(names)))
    return list(pool.map(lambda name: join(name, codes[name]), names))


def run(log, pool):
    clerk = Client()
    clerk.call("account/sign_in", email="admin@example.com", password=PASSWORD)
    *residents, _ = join_all([f"r{i}" for i in range(RESIDENTS)] + ["olga"], log, pool)
    olga_id = next(it["id"] for it in clerk.call("people/list") if it["name"] == "olga")
    clerk.call("people/set_role", id=olga_id, role="board_member")
    olga = Client()
    olga.call("account/sign_in", email="olga@example.com", password=PASSWORD)

    for text, passages, mark_count in SAMPLES:
        assert len(text) == 5000
        details = {"title": "Buses", "description": "Later.", "closes_at": "2100-01-01T00:00:00Z"}
        on = {"proposal_id": clerk.call("proposals/add", details=details)}
        list(pool.map(lambda it: it.call("comments/send", text=text, **on), residents))
        picks = [it["pick"] for it in clerk.call("desk/get", **on)["comments"]]
        wording = clerk.call("summaries/add", picks=picks, text="Sleep.", **on)
        answer = {"seen": wording, "verdict": "wrong", "note": text[:1000]}
        list(pool.map(lambda it: it.call("ratings/give", **answer, **on), residents))

        def withhold(pick, passages):
            for passage in passages:
                author = pick["author_id"]
                clerk.call("redactions/add", author_id=author, passage=passage, reason="abuse", **on)

        list(pool.map(lambda pick: withhold(pick, passages), picks))
        disputes = Client().call_within_a_second("record/get", **on)["summaries"][0]["disputes"]
        assert [len(it["quote"]["text"]["marks"]) for it in disputes] == [mark_count] * RESIDENTS

    most = [text[: 5000 - 2 * i] for i in range(15)]
    withhold(next(it for it in picks if it["author_id"] == max(p["author_id"] for p in picks)), most)
    opened = olga.call_within_a_second("board/in_full", handle=disputes[-1]["handle"], **on)
    assert opened["text"] == text
    comments = clerk.call_within_a_second("desk/get", **on)["comments"]
    assert max(len(it["redactions"]) for it in comments) == 20
    author = residents[int(opened["author"][1:])]
    assert author.call_within_a_second("comments/mine", **on)["comment"]["text"] == text


with tempfile.TemporaryDirectory() as folder, ThreadPoolExecutor(4) as pool:
    log = os.path.join(folder, "log")
    settings = {
        "ADMIN_EMAIL": "admin@example.com",
        "ADMIN_PASSWORD": PASSWORD,
        "SMTP": "log",
        "DATA": os.path.join(folder, "data"),
    }
    with open(log, "w") as output:
        server = subprocess.Popen(
            [os.environ["PROGRAM"]], env=os.environ | settings, stdout=output, stderr=output
        )
    try:
        wait_for(log, r"ready \d+")
        run(log, pool)
    finally:
        server.kill()
        server.wait()
