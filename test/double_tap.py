#!/usr/bin/env python3
"""Double taps on the built page, in Chromium.

A page test can't make one, since it always leaves half a second between two taps in one place.
"""
import fcntl
import functools
import http.server
import json
import os
import shutil
import subprocess
import sys
import tempfile
import threading
import time


class QuietFiles(http.server.SimpleHTTPRequestHandler):
    def log_message(self, *_):
        pass


class Phone:
    """A touch screen, which is driven over Chromium's debugging pipe."""

    def __init__(self, chromium, profile, address):
        (their_input, self.requests), (self.replies, their_output) = os.pipe(), os.pipe()
        ends = [fcntl.fcntl(end, fcntl.F_DUPFD, 10) for end in (their_input, their_output)]
        self.process = subprocess.Popen(
            [chromium, "--headless", "--no-sandbox", "--remote-debugging-pipe",
             f"--user-data-dir={profile}"],
            preexec_fn=lambda: [os.dup2(end, 3 + i) for i, end in enumerate(ends)],
            close_fds=False, stdout=subprocess.DEVNULL, stderr=subprocess.DEVNULL)
        for end in (their_input, their_output, *ends):
            os.close(end)
        self.address, self.unread, self.count, self.session = address, b"", 0, {}
        target = self.call("Target.createTarget", url="about:blank")
        self.session = self.call("Target.attachToTarget", flatten=True, **target)
        self.resize(390, 800)
        self.call("Emulation.setTouchEmulationEnabled", enabled=True)

    def call(self, method, **params):
        self.count += 1
        request = {"id": self.count, "method": method, "params": params, **self.session}
        os.write(self.requests, json.dumps(request).encode() + b"\0")
        while True:
            while b"\0" not in self.unread:
                self.unread += os.read(self.replies, 1 << 16) or sys.exit("Chromium has gone")
            line, self.unread = self.unread.split(b"\0", 1)
            reply = json.loads(line)
            if reply.get("id") == self.count:
                return reply["result"]

    def run(self, script):
        reply = self.call("Runtime.evaluate", expression=script, returnByValue=True,
                          awaitPromise=True)
        return reply["result"].get("value")

    def resize(self, width, height):
        self.call("Emulation.setDeviceMetricsOverride",
                  width=width, height=height, deviceScaleFactor=1, mobile=True)

    def open(self):
        self.call("Page.navigate", url=self.address)
        for _ in range(600):
            if self.text(".tally"):
                return
            time.sleep(0.1)
        sys.exit("the page didn't open")

    def text(self, selector):
        return self.run(f"document.querySelector({json.dumps(selector)})?.textContent")

    def middle(self, selector):
        box = self.run(
            f"document.querySelector({json.dumps(selector)}).getBoundingClientRect().toJSON()")
        return box["x"] + box["width"] / 2, box["y"] + box["height"] / 2

    def tap(self, selector, times=1):
        """Each tap has its own time stamp, so a slow machine can't make two of a double tap."""
        time.sleep(0.7)
        x, y = self.middle(selector)
        start = time.time()
        for i in range(times):
            # A finger never comes down on quite the same spot.
            for kind, points, delay in (("touchStart", [{"x": x + 4 * i, "y": y}], 0),
                                        ("touchEnd", [], 0.05)):
                stamp = start + 0.2 * i + delay
                time.sleep(max(0, stamp - time.time()))
                self.call("Input.dispatchTouchEvent", type=kind, touchPoints=points,
                          timestamp=stamp)
            self.run("new Promise(done => requestAnimationFrame(() => setTimeout(done, 50)))")

    def expect(self, what, pieces, month):
        wanted = (f"{pieces} piece{'' if pieces == 1 else 's'} · par 6", f"Month {month}")
        found = (self.text(".tally"), self.text(".month"))
        if found != wanted:
            sys.exit(f"{what}: wanted {wanted}, but found {found}")


def play(phone):
    phone.open()
    phone.tap("#hold-rib")
    phone.tap("#sea", times=2)
    phone.tap("#sea", times=2)
    phone.expect("the floor counts each tap", 4, 0)
    phone.tap("[aria-label='Undo']", times=2)
    phone.tap("[aria-label='Next month']", times=2)
    phone.expect("Undo and Next month count each tap", 2, 2)

    phone.tap("#hold-log")
    phone.tap("#crossing")
    phone.tap("#cross-first_fall", times=2)
    phone.expect("a crossing in the chooser", 2, 2)
    phone.tap(".revise")
    phone.tap("#take-back-0", times=2)
    phone.expect("Take back", 1, 2)
    phone.tap("[aria-label='Close the panel']", times=2)
    phone.expect("the panel's Close", 1, 2)

    phone.tap("[aria-label='Start over']")
    phone.tap("dialog .danger", times=2)
    phone.expect("Clear the floor", 0, 0)
    phone.tap("#sea")
    phone.expect("a later tap on the floor", 1, 0)

    # On a larger screen, the timeline shows beside the chooser. A tap there closes it.
    phone.resize(1024, 900)
    phone.tap("#crossing")
    phone.tap("[aria-label='Timeline']", times=2)
    phone.expect("the timeline, behind a dialog", 1, 0)


def main():
    chromium = os.environ.get("CHROME_PATH") or shutil.which("chromium")
    if not chromium:
        with open(os.environ["SKIP_FILE"], "w") as reason:
            reason.write("Chromium isn't installed")
        return

    files = functools.partial(QuietFiles, directory=os.environ["SITE"])
    server = http.server.ThreadingHTTPServer(("127.0.0.1", 0), files)
    threading.Thread(target=server.serve_forever, daemon=True).start()
    with tempfile.TemporaryDirectory(ignore_cleanup_errors=True) as profile:
        phone = Phone(chromium, profile, f"http://127.0.0.1:{server.server_port}/")
        try:
            play(phone)
        finally:
            phone.process.terminate()
            phone.process.wait()


main()
