"""Opens the built page in Chromium, for the scripts beside this one."""
import base64
import contextlib
import functools
import http.server
import json
import os
import re
import shutil
import signal
import subprocess
import tempfile
import threading
import time

SCARLET = "27_scarlet_rust_veil_ring_110_45_20_35_115_16_55_25_40_20_45"
CTRL = 2
TIME_LIMIT_SECONDS = 300


class Site(http.server.SimpleHTTPRequestHandler):
    def log_message(self, *_):
        pass


class Tab:
    """A tab of Chromium, which is driven by the DevTools protocol over a pipe."""

    def __init__(self, chromium, port):
        self.site = f"http://127.0.0.1:{port}"
        self.chromium, self.sent, self.unread, self.session = chromium, 0, bytearray(), {}
        target = self.call("Target.createTarget", url="about:blank")
        self.session = self.call("Target.attachToTarget", flatten=True, **target)

    def receive(self):
        searched = 0
        while (end := self.unread.find(0, searched)) < 0:
            searched = len(self.unread)
            self.unread += self.chromium.stdout.read1()
            assert len(self.unread) > searched, "Chromium has gone"
        message, self.unread = self.unread[:end], self.unread[end + 1:]
        return json.loads(message)

    def call(self, method, **params):
        self.sent += 1
        request = {"id": self.sent, "method": method, "params": params, **self.session}
        self.chromium.stdin.write(json.dumps(request).encode() + b"\0")
        self.chromium.stdin.flush()
        while (reply := self.receive()).get("id") != self.sent:
            pass
        assert "result" in reply, reply
        return reply["result"]

    def run(self, script):
        reply = self.call("Runtime.evaluate", expression=script, awaitPromise=True)
        assert "exceptionDetails" not in reply, reply
        return reply["result"].get("value")

    def wait_for(self, condition):
        while not self.run(f"Boolean({condition})"):
            time.sleep(0.05)

    def visit(self, sheet=None):
        """Opens Scarlet, on this sheet if there is one."""
        self.run("window.isStale = true")
        self.call("Page.navigate", url=f"{self.site}/?plate={SCARLET}" + (f"&sheet={sheet}" if sheet else ""))
        self.wait_for("!window.isStale && document.querySelector('canvas')?.hasAttribute('width')")

    def click(self, label):
        controls = "[...document.querySelectorAll('button, label')]"
        self.run(f"{controls}.find(it => it.textContent == {label!r}).click()")
        self.next_frame()

    def next_frame(self):
        self.run("new Promise(requestAnimationFrame)")

    def press(self, key, modifiers=0, **on_the_way_down):
        """The key is a letter, or "Tab"."""
        code, number = ("Tab", 9) if key == "Tab" else (f"Key{key.upper()}", ord(key.upper()))
        event = {"key": key, "code": code, "windowsVirtualKeyCode": number, "modifiers": modifiers}
        self.call("Input.dispatchKeyEvent", type="keyDown", **event, **on_the_way_down)
        self.call("Input.dispatchKeyEvent", type="keyUp", **event)

    def reduce_motion(self):
        """Watch it grow then starts out paused."""
        self.call("Emulation.setEmulatedMedia", features=[{"name": "prefers-reduced-motion", "value": "reduce"}])

    def printout(self):
        """The browser's own printout, as a PDF. Its dates are blanked, so that two can be compared."""
        pdf = base64.b64decode(self.call("Page.printToPDF", preferCSSPageSize=True)["data"])
        return re.sub(rb"/(Creation|Mod)Date \(.*?\)", b"", pdf)


@contextlib.contextmanager
def open_tab():
    # A script that hangs is interrupted, so that it still stops Chromium on its way out.
    signal.signal(signal.SIGALRM, signal.default_int_handler)
    signal.alarm(TIME_LIMIT_SECONDS)

    handler = functools.partial(Site, directory=os.environ["SITE"])
    server = http.server.ThreadingHTTPServer(("127.0.0.1", 0), handler)
    threading.Thread(target=server.serve_forever, daemon=True).start()
    program = os.environ.get("CHROME_PATH") or os.environ.get("CHROME") or shutil.which("chromium")
    assert program, "this needs Chromium, on PATH or by CHROME_PATH"
    with tempfile.TemporaryDirectory(ignore_cleanup_errors=True) as profile:
        flags = ["--headless", "--remote-debugging-pipe", f"--user-data-dir={profile}"]
        flags += ["--window-size=1280,800", "--disable-background-networking", "--disable-dev-shm-usage"]
        flags += ["--no-sandbox"]  # It won't start as root otherwise, and it opens only this page.

        # Chromium wants its pipe on descriptors 3 and 4.
        command = ["sh", "-c", 'exec "$@" 3<&0 4>&1 >/dev/null 2>&1', "sh", program, *flags]
        with subprocess.Popen(command, stdin=subprocess.PIPE, stdout=subprocess.PIPE) as chromium:
            try:
                yield Tab(chromium, server.server_port)
            finally:
                chromium.terminate()
