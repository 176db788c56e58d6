"""What the scripts share: the built site, in a Chromium that has never seen it."""
import contextlib
import functools
import http.server
import json
import os
import shutil
import signal
import subprocess
import sys
import tempfile
import threading
import time


class Files(http.server.SimpleHTTPRequestHandler):
    def log_message(self, *_):
        pass


class Chromium:
    """A browser that's driven by the DevTools protocol, over its stdin and stdout."""

    def __init__(self, process):
        self.process, self.unread, self.calls = process, b"", 0

    def send(self, request):
        self.calls += 1
        self.process.stdin.write(json.dumps({"id": self.calls, **request}).encode() + b"\0")
        while True:
            while b"\0" not in self.unread:
                self.unread += self.process.stdout.read(65536) or sys.exit("Chromium has gone")
            message, self.unread = self.unread.split(b"\0", 1)
            reply = json.loads(message)
            if reply.get("id") == self.calls:
                return reply


class Tab:
    def __init__(self, chromium, site):
        self.chromium, self.site, self.session = chromium, site, {}
        target = self.call("Target.createTarget", url="about:blank")["targetId"]
        self.session = self.call("Target.attachToTarget", targetId=target, flatten=True)

    def call(self, method, **params):
        reply = self.chromium.send({"method": method, "params": params, **self.session})
        return reply["result"] if "result" in reply else sys.exit(f"{method}: {reply}")

    def visit(self, address):
        self.call("Page.navigate", url=self.site + address)

    def value(self, script):
        """This is None if the script was cut short, as it is when the tab leaves a page."""
        params = {"expression": script, "returnByValue": True}
        reply = self.chromium.send({"method": "Runtime.evaluate", "params": params, **self.session})
        return reply["result"]["result"].get("value") if "result" in reply else None

    def key_down(self, key, is_repeat=False):
        text = "\r" if key == "Enter" else key
        self.call("Input.dispatchKeyEvent", type="keyDown", key=key, text=text, autoRepeat=is_repeat)

    def key_up(self, key):
        self.call("Input.dispatchKeyEvent", type="keyUp", key=key)

    def expect(self, script, wanted):
        deadline = time.monotonic() + 30
        while (found := self.value(script)) != wanted:
            if time.monotonic() > deadline:
                sys.exit(f"{script} is {found}, and not {wanted}")
            time.sleep(0.05)


@contextlib.contextmanager
def first_tab():
    signal.alarm(180)  # Chromium ends when its pipe closes.
    names = [os.environ.get("CHROME_PATH", ""), "chromium", "chromium-browser", "google-chrome"]
    program = next(filter(shutil.which, names), None) or sys.exit("This needs Chromium.")
    files = functools.partial(Files, directory=os.environ["SITE"])
    server = http.server.ThreadingHTTPServer(("127.0.0.1", 0), files)
    threading.Thread(target=server.serve_forever, daemon=True).start()
    with tempfile.TemporaryDirectory(ignore_cleanup_errors=True) as profile:
        # Chromium takes commands on descriptors 3 and 4. It opens only this site, and its own
        # sandbox can't start in a container.
        flags = ["--headless", "--no-sandbox", "--remote-debugging-pipe", f"--user-data-dir={profile}"]
        command = ["sh", "-c", 'exec "$@" 3<&0 4>&1 >/dev/null 2>&1', "sh", program, *flags]
        with subprocess.Popen(command, 0, stdin=subprocess.PIPE, stdout=subprocess.PIPE) as process:
            try:
                yield Tab(Chromium(process), f"http://127.0.0.1:{server.server_port}")
            finally:
                process.terminate()
