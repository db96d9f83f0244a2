"""Opens the built site in Chromium, in real time, for what a page test can't reach."""
import contextlib
import functools
import http.server
import json
import os
import socket
import subprocess
import tempfile
import threading
import time

PATIENCE_SECONDS = 120


class Page:
    """One tab, which is driven through the DevTools protocol."""

    def __init__(self, connection):
        self.connection, self.unread, self.last_id, self.session = connection, b"", 0, {}
        target = self.call("Target.createTarget", url="about:blank")
        self.session = self.call("Target.attachToTarget", flatten=True, **target)
        self.call("Page.enable")

    def call(self, method, **params):
        self.last_id += 1
        request = {"id": self.last_id, "method": method, "params": params, **self.session}
        self.connection.sendall(json.dumps(request).encode() + b"\0")
        while (reply := self.receive()).get("id") != self.last_id:
            pass
        assert "error" not in reply, reply
        return reply["result"]

    def receive(self):
        while b"\0" not in self.unread:
            more = self.connection.recv(1 << 20)
            assert more, "Chromium has stopped"
            self.unread += more
        message, self.unread = self.unread.split(b"\0", 1)
        return json.loads(message)

    def run(self, script):
        reply = self.call(
            "Runtime.evaluate", expression=script, awaitPromise=True, returnByValue=True
        )
        assert "exceptionDetails" not in reply, reply
        return reply["result"].get("value")

    def wait_until(self, condition):
        deadline = time.monotonic() + PATIENCE_SECONDS
        while not self.run(condition):
            assert time.monotonic() < deadline, f"this never came true: {condition}"
            time.sleep(0.02)

    def wait_for_text(self, text):
        self.wait_until(f"document.body?.textContent.includes({json.dumps(text)})")

    def key_down(self, key, **details):
        self.call("Input.dispatchKeyEvent", type="keyDown", key=key, **details)

    def key_up(self, key, **details):
        self.call("Input.dispatchKeyEvent", type="keyUp", key=key, **details)

    def press(self, key):
        self.key_down(key)
        self.key_up(key)

    def resize(self, width, height, pixel_ratio=1):
        size = {"width": width, "height": height, "deviceScaleFactor": pixel_ratio, "mobile": False}
        self.call("Emulation.setDeviceMetricsOverride", **size)

    def middle(self, selector, index=0):
        element = f"document.querySelectorAll({json.dumps(selector)})[{index}]"
        box = self.run(f"{element}.getBoundingClientRect().toJSON()")
        return {"x": box["x"] + box["width"] / 2, "y": box["y"] + box["height"] / 2}

    def tap(self, selector):
        middle = self.middle(selector)
        self.call("Input.dispatchTouchEvent", type="touchStart", touchPoints=[middle])
        self.call("Input.dispatchTouchEvent", type="touchEnd", touchPoints=[])


class QuietHandler(http.server.SimpleHTTPRequestHandler):
    def log_message(self, *_):
        pass


def start_chromium(profile, connection):
    program = os.environ.get("CHROME_PATH") or "chromium"
    flags = ["--headless", "--remote-debugging-pipe", "--disable-background-networking"]
    flags += ["--disable-gpu", "--mute-audio", f"--user-data-dir={profile}"]
    if os.getuid() == 0:
        flags.append("--no-sandbox")  # Chromium has no sandbox for root.

    # It reads the protocol from descriptor 3, and answers on 4.
    command = ["sh", "-c", 'exec "$@" 3<&0 4>&0 >/dev/null 2>&1', "sh", program, *flags]
    with connection:
        return subprocess.Popen(command, stdin=connection)


@contextlib.contextmanager
def open_game(first_script=""):
    """Gives the game's page, in which `first_script` has run before the game's own."""
    handler = functools.partial(QuietHandler, directory=os.environ["SITE"])
    server = http.server.ThreadingHTTPServer(("127.0.0.1", 0), handler)
    threading.Thread(target=server.serve_forever, daemon=True).start()
    ours, theirs = socket.socketpair()
    ours.settimeout(PATIENCE_SECONDS)
    with tempfile.TemporaryDirectory(ignore_cleanup_errors=True) as profile:
        chromium = start_chromium(profile, theirs)
        try:
            page = Page(ours)
            page.call("Page.addScriptToEvaluateOnNewDocument", source=first_script)
            page.call("Page.navigate", url=f"http://127.0.0.1:{server.server_port}/")
            page.wait_for_text("Hold to flood")
            yield page
        finally:
            chromium.terminate()
            chromium.wait()
