"""Drives the built site in Chromium on the real clock, for what a page test can't show."""
import contextlib
import functools
import http.server
import json
import os
import shutil
import subprocess
import sys
import tempfile
import threading
import time
from pathlib import Path


class QuietFiles(http.server.SimpleHTTPRequestHandler):
    def log_message(self, *_):
        pass


@contextlib.contextmanager
def open_browser(*flags):
    program = os.environ.get("CHROME_PATH") or shutil.which("chromium")
    if not program:
        with open(os.environ["SKIP_FILE"], "w") as reason:
            reason.write("Chromium wasn't found.")
        sys.exit(0)

    files = functools.partial(QuietFiles, directory=os.environ["SITE"])
    server = http.server.ThreadingHTTPServer(("127.0.0.1", 0), files)
    threading.Thread(target=server.serve_forever, daemon=True).start()
    with tempfile.TemporaryDirectory(ignore_cleanup_errors=True) as profile:
        # Chromium takes commands on descriptor 3, answers on 4, and quits when they're closed.
        command = ["sh", "-c", 'exec "$@" 3<&0 4>&1 </dev/null >/dev/null 2>&1', "sh", program]
        command += ["--headless", "--no-sandbox", "--remote-debugging-pipe", *flags]
        command += [f"--user-data-dir={profile}"]
        with subprocess.Popen(command, stdin=subprocess.PIPE, stdout=subprocess.PIPE) as process:
            yield Browser(process, f"http://127.0.0.1:{server.server_port}/")


class Browser:
    def __init__(self, process, address):
        self.process, self.address, self.last_id, self.unread = process, address, 0, b""

    def send(self, method, session=None, **params):
        self.last_id += 1
        command = {"id": self.last_id, "method": method, "params": params}
        if session:
            command["sessionId"] = session
        self.process.stdin.write(json.dumps(command).encode() + b"\0")
        self.process.stdin.flush()
        while (reply := self.receive()).get("id") != self.last_id:
            pass
        assert "error" not in reply, reply
        return reply["result"]

    def receive(self):
        while b"\0" not in self.unread:
            more = self.process.stdout.read1()
            assert more, "Chromium has gone"
            self.unread += more
        message, self.unread = self.unread.split(b"\0", 1)
        return json.loads(message)


class Window:
    """A window with storage of its own, which is empty unless it's given a save."""

    def __init__(self, browser, width, height, has_touch=False, save=None):
        self.browser = browser
        self.context = browser.send("Target.createBrowserContext")
        target = browser.send("Target.createTarget", url="about:blank", **self.context)
        self.session = browser.send("Target.attachToTarget", flatten=True, **target)["sessionId"]
        size = {"width": width, "height": height, "deviceScaleFactor": 1, "mobile": has_touch}
        self.send("Emulation.setDeviceMetricsOverride", **size)
        self.send("Emulation.setTouchEmulationEnabled", enabled=has_touch)
        if save:
            self.send("Page.enable")
            store = f"localStorage.setItem('silk-room', {json.dumps(save)})"
            self.send("Page.addScriptToEvaluateOnNewDocument", source=store)
        self.send("Page.navigate", url=browser.address)
        self.wait_for("Pause")

    def send(self, method, **params):
        return self.browser.send(method, self.session, **params)

    def run(self, script):
        options = {"returnByValue": True, "awaitPromise": True}
        reply = self.send("Runtime.evaluate", expression=script, **options)
        assert "exceptionDetails" not in reply, reply
        return reply["result"].get("value")

    def texts(self, selector):
        return self.run(f"{all_of(selector)}.map(it => it.textContent)")

    def wait_for(self, label):
        assert becomes_true(120, lambda: self.run(f"!!{button(label)}")), f"no {label!r} came"

    def press(self, *labels):
        for label in labels:
            self.wait_for(label)
            self.run(f"{button(label)}.click()")

    def saved_picture(self):
        with tempfile.TemporaryDirectory() as folder:
            allow = {"behavior": "allow", "downloadPath": folder, **self.context}
            self.browser.send("Browser.setDownloadBehavior", **allow)
            self.press("Save a picture")
            assert becomes_true(60, lambda: any(Path(folder).glob("*.png"))), "nothing was saved"
            return next(Path(folder).glob("*.png")).read_bytes()

    def box(self, element):
        return self.run(f"{element}.getBoundingClientRect().toJSON()")

    def touch(self, *path):
        """Puts a finger on the first of these pixels, and lifts it from the last."""
        for step, (x, y) in enumerate(path):
            kind = "touchMove" if step else "touchStart"
            self.send("Input.dispatchTouchEvent", type=kind, touchPoints=[{"x": x, "y": y}])
            time.sleep(0.06)
        self.send("Input.dispatchTouchEvent", type="touchEnd", touchPoints=[])


def all_of(selector):
    return f"[...document.querySelectorAll({json.dumps(selector)})]"


def button(label):
    controls = all_of("button, [role=option] strong")
    return f"{controls}.find(it => (it.ariaLabel ?? it.textContent) == {json.dumps(label)})"


def becomes_true(seconds, condition):
    deadline = time.monotonic() + seconds
    while not condition():
        if time.monotonic() > deadline:
            return False
        time.sleep(0.1)
    return True
