#!/usr/bin/env python3
"""The built server sends the record of 500 longest objections, each with five redactions, within a
second, and a kept one too. This also runs the longest passage, the most redactions and the most kept
records through the other routes."""
import contextlib
import http.client
import itertools
import json
import os
import re
import socket
import socketserver
import subprocess
import tempfile
import threading
import time
import uuid
from concurrent.futures import ThreadPoolExecutor

PORT = int(os.environ["PORT"])
PASSWORD = "a-long-password"
RESIDENTS = 500

# Each has 5,000 characters, its five passages, and how many marks those leave.
SAMPLES = [
    (
        "Tom Reyes had a seizure on bus 14. Ещё: 555-0142.\n" * 100,
        ["tom reyes", "reyes had", "14", "ещё", "555-0142"],
        400,
    ),
    # A mark for every character has to fit in a request's memory.
    ("!?.,;" * 1000, list("!?.,;"), 5000),
    # A search that starts over at each word would take minutes on this.
    ("a " * 2500, ["a " * count for count in [2, 3, 10, 100, 1250]], 1),
]


class Client:
    cookie = ""

    def send(self, export, **arguments):
        connection = http.client.HTTPConnection("127.0.0.1", PORT, timeout=60)
        headers = {
            "Content-Type": "application/json",
            "Idempotency-Key": str(uuid.uuid4()),
            "Cookie": self.cookie,
        }
        connection.request("POST", f"/_calls/{export}", json.dumps(arguments), headers)
        reply = connection.getresponse()
        body = reply.read()
        connection.close()
        assert reply.status == 200, (export, reply.status, body[:300])
        self.cookie = reply.getheader("Set-Cookie", self.cookie).split(";")[0]
        return body

    def call(self, export, **arguments):
        return json.loads(self.send(export, **arguments))

    # Takes the best of three, since other scripts may be running.
    def call_within_a_second(self, export, **arguments):
        times = []
        for _ in range(3):
            start = time.monotonic()
            body = self.send(export, **arguments)
            times.append(time.monotonic() - start)
        print(f"{export}: {len(body):,} bytes in {min(times):.3f} s")
        assert min(times) < 1, (export, times)
        return json.loads(body)


codes = {}


# Just enough of a mail relay to get each code to join, which is its mail's first line.
class Relay(socketserver.StreamRequestHandler):
    def handle(self):
        with contextlib.suppress(ConnectionResetError):  # The server is killed at the end.
            self.converse()

    def converse(self):
        self.wfile.write(b"220 ready\r\n")
        for line in self.rfile:
            if line.startswith(b"RCPT"):
                name = re.search(rb"<(\w+)@", line)[1].decode()
            if line.startswith(b"DATA"):
                self.wfile.write(b"354 go on\r\n")
                lines = list(itertools.takewhile(lambda it: it != b".\r\n", self.rfile))
                codes.setdefault(name, lines[lines.index(b"\r\n") + 1].decode().strip())
            self.wfile.write(b"221 bye\r\n" if line.startswith(b"QUIT") else b"250 ok\r\n")


def wait_until(what, is_done):
    deadline = time.monotonic() + 120
    while not is_done():
        assert time.monotonic() < deadline, f"gave up waiting for {what}"
        time.sleep(0.1)


def is_listening():
    with socket.socket() as probe:
        return probe.connect_ex(("127.0.0.1", PORT)) == 0


def join_all(names, pool):
    def join(name, code=None):
        client = Client()
        email = f"{name}@example.com"
        client.call("account/join", name=name, email=email, password=PASSWORD, code=code)
        return client

    list(pool.map(join, names))
    wait_until("the codes", lambda: len(codes) == len(names))
    return list(pool.map(lambda name: join(name, codes[name]), names))


def run(pool):
    clerk = Client()
    clerk.call("account/sign_in", email="admin@example.com", password=PASSWORD)
    *residents, _ = join_all([f"r{i}" for i in range(RESIDENTS)] + ["olga"], pool)
    olga_id = next(it["id"] for it in clerk.call("people/list") if it["name"] == "olga")
    clerk.call("people/set_role", id=olga_id, role="board_member")
    olga = Client()
    olga.call("account/sign_in", email="olga@example.com", password=PASSWORD)

    for text, passages, mark_count in SAMPLES:
        assert len(text) == 5000
        details = {"title": "Buses", "description": "Later.", "closes_at": "2100-01-01T00:00:00Z"}
        on = {"proposal_id": clerk.call("proposals/add", details=details)}
        list(pool.map(lambda it: it.call("comments/send", text=text, **on), residents))
        picks = [it["pick"] for it in clerk.call("desk/get", **on)["comments"]]
        wording = clerk.call("summaries/add", picks=picks, text="Sleep.", **on)
        answer = {"seen": wording, "verdict": "wrong", "note": text[:1000]}
        list(pool.map(lambda it: it.call("ratings/give", **answer, **on), residents))

        def withhold(pick, passages):
            for passage in passages:
                author = pick["author_id"]
                clerk.call("redactions/add", author_id=author, passage=passage, reason="abuse", **on)

        list(pool.map(lambda pick: withhold(pick, passages), picks))
        disputes = Client().call_within_a_second("record/get", **on)["summaries"][0]["disputes"]
        assert [len(it["quote"]["text"]["marks"]) for it in disputes] == [mark_count] * RESIDENTS

        kept_id = clerk.call("minutes/keep", **on)
        kept = Client().call_within_a_second("minutes/get", id=kept_id, **on)["summaries"][0]
        assert kept["summary"]["disputes"] == disputes

    most = [text[: 5000 - 2 * i] for i in range(15)]
    withhold(next(it for it in picks if it["author_id"] == max(p["author_id"] for p in picks)), most)
    opened = olga.call_within_a_second("board/in_full", handle=disputes[-1]["handle"], **on)
    assert opened["text"] == text
    comments = clerk.call_within_a_second("desk/get", **on)["comments"]
    assert max(len(it["redactions"]) for it in comments) == 20
    author = residents[int(opened["author"][1:])]
    assert author.call_within_a_second("comments/mine", **on)["comment"]["text"] == text

    for _ in range(9):
        clerk.call("minutes/keep", **on)
    listed = Client().call_within_a_second("minutes/list", **on)
    author.call("ratings/take_back", **on)
    kept = Client().call_within_a_second("minutes/get", id=listed[9]["id"], **on)["summaries"][0]
    assert kept["ended"] == 1 and kept["summary"]["disputes"] == disputes[:-1]


socketserver.ThreadingTCPServer.daemon_threads = True
relay = socketserver.ThreadingTCPServer(("127.0.0.1", 0), Relay)
threading.Thread(target=relay.serve_forever, daemon=True).start()

with tempfile.TemporaryDirectory() as folder, ThreadPoolExecutor(4) as pool:
    settings = {
        "ADMIN_EMAIL": "admin@example.com",
        "ADMIN_PASSWORD": PASSWORD,
        "SMTP": f"127.0.0.1:{relay.server_address[1]}",
        "MAIL_FROM": "app@example.com",
        "SITE_URL": "https://app.example",
        "DATA": os.path.join(folder, "data"),
    }
    server = subprocess.Popen(
        [os.environ["PROGRAM"]], env=os.environ | settings, stderr=subprocess.DEVNULL
    )
    try:
        wait_until("the server", is_listening)
        run(pool)
    finally:
        server.kill()
        server.wait()
