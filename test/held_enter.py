#!/usr/bin/env python3
"""Holds Enter down on the built site, and checks that the page itself cancels each repeat.

Stet's runtime also drops the click that a repeat would cause, so the page looks the same either way,
and a page test can't tell. This asks Chromium whether each key event was cancelled.
"""
import functools
import http.server
import json
import os
import shutil
import signal
import subprocess
import sys
import tempfile
import threading
import time


class Files(http.server.SimpleHTTPRequestHandler):
    def log_message(self, *_):
        pass


class Tab:
    """A tab that's driven by the DevTools protocol, over Chromium's stdin and stdout."""

    def __init__(self, chromium):
        self.chromium, self.unread, self.calls, self.session = chromium, b"", 0, {}
        target = self.call("Target.createTarget", url="about:blank")["targetId"]
        self.session = self.call("Target.attachToTarget", targetId=target, flatten=True)

    def call(self, method, **params):
        self.calls += 1
        request = {"id": self.calls, "method": method, "params": params, **self.session}
        self.chromium.stdin.write(json.dumps(request).encode() + b"\0")
        while True:
            while b"\0" not in self.unread:
                self.unread += self.chromium.stdout.read(65536) or sys.exit("Chromium has gone")
            message, self.unread = self.unread.split(b"\0", 1)
            reply = json.loads(message)
            if reply.get("id") == self.calls:
                return reply["result"] if "result" in reply else sys.exit(f"{method}: {reply}")

    def value(self, script):
        reply = self.call("Runtime.evaluate", expression=script, returnByValue=True)
        return reply["result"].get("value")

    def key_down(self, key, is_repeat=False):
        text = "\r" if key == "Enter" else key
        self.call("Input.dispatchKeyEvent", type="keyDown", key=key, text=text, autoRepeat=is_repeat)

    def key_up(self, key):
        self.call("Input.dispatchKeyEvent", type="keyUp", key=key)

    def expect(self, script, wanted):
        deadline = time.monotonic() + 30
        while (found := self.value(script)) != wanted:
            if time.monotonic() > deadline:
                sys.exit(f"{script} is {found}, and not {wanted}")
            time.sleep(0.05)

    def expect_turn(self, clock, focus):
        """Waits until she has stopped, with this on the clock and the focus on this kind of card."""
        self.expect(
            """document.querySelector('.choice:enabled') && [
                 document.querySelector('.clock strong').textContent,
                 document.activeElement.dataset.kind ?? null]""",
            [clock, focus],
        )


def hold_enter(tab):
    tab.expect_turn("600 s", "Road")
    tab.value("repeats = []; addEventListener('keydown', e => e.repeat && repeats.push(e), true)")
    tab.key_down("Enter")
    tab.expect_turn("580 s", None)
    tab.key_down("3")
    tab.key_up("3")
    tab.expect_turn("556 s", "Road")
    for _ in range(3):
        tab.key_down("Enter", is_repeat=True)
    tab.expect("repeats.map(event => event.defaultPrevented)", [True] * 3)
    tab.expect_turn("556 s", "Road")
    tab.key_up("Enter")
    tab.key_down("Enter")
    tab.expect_turn("536 s", None)


def main():
    signal.alarm(180)  # Chromium ends when its pipe closes.
    names = [os.environ.get("CHROME_PATH", ""), "chromium", "chromium-browser", "google-chrome"]
    program = next(filter(shutil.which, names), None) or sys.exit("This needs Chromium.")
    files = functools.partial(Files, directory=os.environ["SITE"])
    server = http.server.ThreadingHTTPServer(("127.0.0.1", 0), files)
    threading.Thread(target=server.serve_forever, daemon=True).start()
    with tempfile.TemporaryDirectory(ignore_cleanup_errors=True) as profile:
        # Chromium takes commands on descriptors 3 and 4. It opens only this site, and its own
        # sandbox can't start in a container.
        flags = ["--headless", "--no-sandbox", "--remote-debugging-pipe", f"--user-data-dir={profile}"]
        command = ["sh", "-c", 'exec "$@" 3<&0 4>&1 >/dev/null 2>&1', "sh", program, *flags]
        with subprocess.Popen(command, 0, stdin=subprocess.PIPE, stdout=subprocess.PIPE) as chromium:
            try:
                tab = Tab(chromium)
                tab.call("Page.navigate", url=f"http://127.0.0.1:{server.server_port}/")
                hold_enter(tab)
            finally:
                chromium.terminate()


main()
