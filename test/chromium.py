"""Just enough of Chromium's DevTools protocol to open a page, run a script and take a picture."""
import contextlib
import itertools
import json
import os
import shutil
import signal
import subprocess
import tempfile

from built_server import PORT, skip, wait_until

SITE = f"http://127.0.0.1:{PORT}"


class Browser:
    def __init__(self, process, script):
        self.process, self.script, self.ids = process, script, itertools.count(1)
        self.unread, self.tab, self.session = b"", None, {}
        self.profiles = {}

    def send(self, method, **params):
        request = {"id": next(self.ids), "method": method, "params": params} | self.session
        self.process.stdin.write(json.dumps(request).encode() + b"\0")
        self.process.stdin.flush()
        while True:
            while b"\0" not in self.unread:
                more = self.process.stdout.read1(1 << 20)
                assert more, "Chromium has stopped"
                self.unread += more
            message, _, self.unread = self.unread.partition(b"\0")
            reply = json.loads(message)
            if reply.get("id") == request["id"]:
                assert "error" not in reply, (method, reply["error"])
                return reply["result"]

    # Calls a function of the script's.
    def call(self, function, *arguments):
        source = f"{function}(...{json.dumps(arguments)})"
        reply = self.send("Runtime.evaluate", expression=source, awaitPromise=True, returnByValue=True)
        assert "exceptionDetails" not in reply, reply["exceptionDetails"]
        return reply["result"].get("value")

    # Opens it in a new tab, in place of the last, and waits until its screen has been drawn.
    def visit(self, client, address):
        self.session = {}
        if self.tab:
            self.send("Target.closeTarget", **self.tab)

        # Each person has their own, since a page loads afresh if it hears that someone else signed in.
        if client.cookie not in self.profiles:
            self.profiles[client.cookie] = self.send("Target.createBrowserContext")
        self.tab = self.send("Target.createTarget", url="about:blank", **self.profiles[client.cookie])
        self.session = self.send("Target.attachToTarget", flatten=True, **self.tab)
        self.send("Page.enable")
        self.send("Page.addScriptToEvaluateOnNewDocument", source=self.script)
        self.set_medium("screen", 1280, 800)
        if client.cookie:
            name, _, value = client.cookie.partition("=")
            self.send("Network.setCookie", name=name, value=value, url=SITE)
        self.send("Page.navigate", url=SITE + address)
        wait_until(address, lambda: self.count("main :is(.card, td)"))

    def count(self, selector):
        return self.call("(it => document.querySelectorAll(it).length)", selector)

    def set_medium(self, medium, width, height):
        calm = {"name": "prefers-reduced-motion", "value": "reduce"}
        self.send("Emulation.setEmulatedMedia", media=medium, features=[calm])
        size = {"width": width, "height": height, "deviceScaleFactor": 1, "mobile": False}
        self.send("Emulation.setDeviceMetricsOverride", **size)

    # A PNG, in base 64.
    def picture(self):
        return self.send("Page.captureScreenshot", optimizeForSpeed=True)["data"]


# Every page that it opens has `script` in it.
@contextlib.contextmanager
def open_browser(script):
    names = [os.environ.get("CHROME"), os.environ.get("CHROME_PATH"), "chromium", "google-chrome"]
    program = next(filter(shutil.which, filter(None, names)), None) or skip("it needs Chromium")
    profile = tempfile.mkdtemp()

    # It takes its commands on file 3, and answers on 4. It only loads our own pages.
    command = ["sh", "-c", 'exec "$@" 3<&0 4>&1 </dev/null >/dev/null 2>&1', "sh", program]
    command += ["--headless", "--no-sandbox", "--remote-debugging-pipe", "--hide-scrollbars"]
    command += ["--disable-gpu", "--disable-dev-shm-usage", f"--user-data-dir={profile}"]
    command += ["--disable-partial-raster"]  # or repainting one part can shade its neighbors anew
    pipes = {"stdin": subprocess.PIPE, "stdout": subprocess.PIPE}
    process = subprocess.Popen(command, start_new_session=True, **pipes)
    try:
        yield Browser(process, script)
    finally:
        os.killpg(process.pid, signal.SIGKILL)
        process.wait()
        shutil.rmtree(profile, ignore_errors=True)
