"""What the scripts share: the built server on a new folder, and people who call it."""
import contextlib
import http.client
import itertools
import json
import os
import re
import socket
import socketserver
import subprocess
import tempfile
import threading
import time
import uuid
from concurrent.futures import ThreadPoolExecutor

PORT = int(os.environ["PORT"])
PASSWORD = "a-long-password"

pool = ThreadPoolExecutor(4)


class Client:
    cookie = ""

    def send(self, export, **arguments):
        connection = http.client.HTTPConnection("127.0.0.1", PORT, timeout=60)
        headers = {
            "Content-Type": "application/json",
            "Idempotency-Key": str(uuid.uuid4()),
            "Cookie": self.cookie,
        }
        connection.request("POST", f"/_calls/{export}", json.dumps(arguments), headers)
        reply = connection.getresponse()
        body = reply.read()
        connection.close()
        assert reply.status == 200, (export, reply.status, body[:300])
        self.cookie = reply.getheader("Set-Cookie", self.cookie).split(";")[0]
        return body

    def call(self, export, **arguments):
        return json.loads(self.send(export, **arguments))


codes = {}


# Just enough of a mail relay to get each code to join, which is its mail's first line.
class Relay(socketserver.StreamRequestHandler):
    def handle(self):
        with contextlib.suppress(ConnectionResetError):  # The server is killed at the end.
            self.converse()

    def converse(self):
        self.wfile.write(b"220 ready\r\n")
        for line in self.rfile:
            if line.startswith(b"RCPT"):
                name = re.search(rb"<(\w+)@", line)[1].decode()
            if line.startswith(b"DATA"):
                self.wfile.write(b"354 go on\r\n")
                lines = list(itertools.takewhile(lambda it: it != b".\r\n", self.rfile))
                codes.setdefault(name, lines[lines.index(b"\r\n") + 1].decode().strip())
            self.wfile.write(b"221 bye\r\n" if line.startswith(b"QUIT") else b"250 ok\r\n")


def becomes_true(seconds, is_done):
    deadline = time.monotonic() + seconds
    while not is_done():
        if time.monotonic() > deadline:
            return False
        time.sleep(0.02)
    return True


def wait_until(what, is_done):
    assert becomes_true(120, is_done), f"gave up waiting for {what}"


def is_listening():
    with socket.socket() as probe:
        return probe.connect_ex(("127.0.0.1", PORT)) == 0


def signed_in(name):
    client = Client()
    client.call("account/sign_in", email=f"{name}@example.com", password=PASSWORD)
    return client


# `name` begins their email address, and is also their name unless they have a `full_name`.
def joined(name, full_name=None):
    client = Client()
    details = {"name": full_name or name, "email": f"{name}@example.com", "password": PASSWORD}
    client.call("account/join", code=None, **details)
    wait_until("a code", lambda: name in codes)
    client.call("account/join", code=codes[name], **details)
    return client


def staff(admin, name, role, full_name=None):
    joined(name, full_name)
    person = next(it for it in admin.call("people/list") if it["email"] == f"{name}@example.com")
    admin.call("people/set_role", id=person["id"], role=role)
    return signed_in(name)


# Returns the argument that names it in other calls.
def post_proposal(clerk):
    details = {"title": "Buses", "description": "Later.", "closes_at": "2100-01-01T00:00:00Z"}
    return {"proposal_id": clerk.call("proposals/add", details=details)}


def skip(why):
    if "SKIP_FILE" not in os.environ:
        raise SystemExit(why)
    with open(os.environ["SKIP_FILE"], "w") as file:
        file.write(why)
    raise SystemExit(0)


# Gives the server's process. Its first admin is `signed_in("admin")`.
@contextlib.contextmanager
def serving():
    socketserver.ThreadingTCPServer.daemon_threads = True
    relay = socketserver.ThreadingTCPServer(("127.0.0.1", 0), Relay)
    threading.Thread(target=relay.serve_forever, daemon=True).start()
    with tempfile.TemporaryDirectory() as folder:
        settings = {
            "ADMIN_EMAIL": "admin@example.com",
            "ADMIN_PASSWORD": PASSWORD,
            "SMTP": f"127.0.0.1:{relay.server_address[1]}",
            "MAIL_FROM": "app@example.com",
            "SITE_URL": "https://app.example",
            "DATA": os.path.join(folder, "data"),
        }
        server = subprocess.Popen(
            [os.environ["PROGRAM"]], env=os.environ | settings, stderr=subprocess.DEVNULL
        )
        try:
            wait_until("the server", is_listening)
            yield server
        finally:
            server.kill()
            server.wait()
