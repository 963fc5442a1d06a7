"""Drives the built site in Chromium, for what a page test can't do to a browser."""
import contextlib
import functools
import http.server
import json
import os
import shutil
import subprocess
import tempfile
import threading
import time

# A script that hangs for this many seconds loses its browser, and so fails.
TIME_LIMIT = 240


class QuietHandler(http.server.SimpleHTTPRequestHandler):
    def log_message(self, *_):
        pass


@contextlib.contextmanager
def open_tab(*flags):
    """Serves SITE on the loopback address, and gives a tab in a new browser."""
    handler = functools.partial(QuietHandler, directory=os.environ["SITE"])
    server = http.server.ThreadingHTTPServer(("127.0.0.1", 0), handler)
    threading.Thread(target=server.serve_forever, daemon=True).start()
    program = os.environ.get("CHROME_PATH") or shutil.which("chromium") or "google-chrome"
    if os.geteuid() == 0:
        flags += ("--no-sandbox",)

    with tempfile.TemporaryDirectory(ignore_cleanup_errors=True) as profile:
        # Chromium reads DevTools commands from descriptor 3, and answers on 4.
        process = subprocess.Popen(
            ["sh", "-c", 'exec "$@" 3<&0 4>&1 </dev/null >/dev/null 2>&1', "sh", program]
            + ["--headless", "--remote-debugging-pipe", f"--user-data-dir={profile}", *flags],
            stdin=subprocess.PIPE,
            stdout=subprocess.PIPE,
        )
        watchdog = threading.Timer(TIME_LIMIT, process.terminate)
        watchdog.start()
        try:
            yield Tab(process, f"http://127.0.0.1:{server.server_port}/")
        finally:
            watchdog.cancel()
            process.terminate()
            process.wait()
            server.shutdown()


class Tab:
    def __init__(self, process, address):
        self.process, self.address = process, address
        self.unread, self.last_id, self.session = b"", 0, None
        target = self.send("Target.createTarget", url="about:blank")["targetId"]
        self.session = self.send("Target.attachToTarget", targetId=target, flatten=True)["sessionId"]

    def send(self, method, **params):
        self.last_id += 1
        message = {"id": self.last_id, "method": method, "params": params}
        if not method.startswith(("Target.", "Browser.")):
            message["sessionId"] = self.session
        self.process.stdin.write(json.dumps(message).encode() + b"\0")
        self.process.stdin.flush()
        while True:
            while b"\0" not in self.unread:
                more = self.process.stdout.read1()
                assert more, "Chromium has gone"
                self.unread += more
            text, self.unread = self.unread.split(b"\0", 1)
            reply = json.loads(text)
            if reply.get("id") == self.last_id:
                assert "error" not in reply, reply
                return reply["result"]

    def ask(self, script):
        reply = self.send("Runtime.evaluate", expression=script, returnByValue=True, awaitPromise=True)
        assert "exceptionDetails" not in reply, reply
        return reply["result"].get("value")

    def wait_until(self, script, seconds=30):
        deadline = time.monotonic() + seconds
        while not self.ask(script):
            assert time.monotonic() < deadline, f"never true: {script}"
            time.sleep(0.05)

    def wait_for(self, selector):
        self.wait_until(f"!!document.querySelector({json.dumps(selector)})")

    def settle(self):
        """Waits for cards to slide in, and for a few frames."""
        self.ask("Promise.allSettled(document.getAnimations().map(it => it.finished))")
        for _ in range(3):
            self.ask("new Promise(requestAnimationFrame)")

    def visit(self, width, height, is_phone=False):
        self.send(
            "Emulation.setDeviceMetricsOverride",
            width=width, height=height, deviceScaleFactor=1, mobile=is_phone,
        )
        self.send("Emulation.setTouchEmulationEnabled", enabled=is_phone, maxTouchPoints=5)
        self.send("Page.navigate", url=self.address)
        self.wait_for("dialog.welcome")
        self.settle()

    def texts(self, selector):
        return self.ask(f"[...document.querySelectorAll({json.dumps(selector)})].map(it => it.textContent)")

    def choose(self, label):
        self.ask(f"{button(label)}.click()")
        self.settle()

    def mouse(self, kind, point, button="left"):
        self.send("Input.dispatchMouseEvent", type=kind, x=point[0], y=point[1], button=button, clickCount=1)

    def click(self, point, button="left"):
        for kind in ["mousePressed", "mouseReleased"]:
            self.mouse(kind, point, button)
        self.settle()

    def at_stall(self, x, y):
        """Where a point of the stage is on the page. The stage is 620 units wide if it is tall, or else 1280."""
        box = self.ask("document.querySelector('.stage').getBoundingClientRect().toJSON()")
        unit = box["width"] / (620 if box["width"] < box["height"] else 1280)
        return (box["x"] + x * unit, box["y"] + y * unit)

    def keys(self, keys):
        for key in keys.split():
            code = 27 if key == "Escape" else ord(key.upper())
            for kind in ["keyDown", "keyUp"]:
                self.send("Input.dispatchKeyEvent", type=kind, key=key, windowsVirtualKeyCode=code)


def button(label):
    """A script for the button that has this label."""
    return f"[...document.querySelectorAll('button')].find(it => it.textContent == {json.dumps(label)})"
