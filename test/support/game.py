"""Plays the built page in Chromium, for the things that only its DevTools can do or see."""
import contextlib
import functools
import http.server
import json
import os
import shutil
import signal
import subprocess
import tempfile
import threading
import time

# Frames are slow to draw without a real GPU, so tests have few of them.
FEW_FRAMES = """{
  const request = requestAnimationFrame
  requestAnimationFrame = callback => setTimeout(() => request(callback), 200)
  cancelAnimationFrame = clearTimeout
}"""


class QuietHandler(http.server.SimpleHTTPRequestHandler):
    def log_message(self, *_):
        pass


@contextlib.contextmanager
def open_game(width, height, flags=(), is_touched=False):
    chromium = os.environ.get("CHROME_PATH") or shutil.which("chromium")
    assert chromium, "this test needs Chromium, on PATH or in CHROME_PATH"
    handler = functools.partial(QuietHandler, directory=os.environ["SITE"])
    server = http.server.ThreadingHTTPServer(("127.0.0.1", 0), handler)
    threading.Thread(target=server.serve_forever, daemon=True).start()
    with tempfile.TemporaryDirectory(ignore_cleanup_errors=True) as profile:
        # Chromium reads DevTools commands from descriptor 3, and answers on 4.
        browser = subprocess.Popen(
            ["sh", "-c", 'exec "$@" 3<&0 4>&1 </dev/null >/dev/null', "sh", chromium, "--headless",
             "--no-sandbox", "--remote-debugging-pipe", "--disable-background-networking",
             f"--user-data-dir={profile}", *flags],
            stdin=subprocess.PIPE, stdout=subprocess.PIPE, stderr=subprocess.DEVNULL,
            start_new_session=True)
        signal.signal(signal.SIGALRM, give_up)
        signal.alarm(540)
        try:
            game = Game(browser)
            game.resize(width, height, is_touched)
            game.send("Emulation.setTouchEmulationEnabled", enabled=is_touched, maxTouchPoints=5)
            game.send("Page.enable")
            game.send("Page.addScriptToEvaluateOnNewDocument", source=FEW_FRAMES)
            game.send("Page.navigate", url=f"http://127.0.0.1:{server.server_port}/")
            game.wait_until("the page opens", lambda: game.text(".budget span"))
            yield game
        finally:
            signal.alarm(0)
            os.killpg(browser.pid, signal.SIGKILL)
            browser.wait()
            server.shutdown()


def give_up(*_):
    raise TimeoutError("Chromium stopped answering")


class Game:
    def __init__(self, browser):
        self.browser, self.unread, self.last_id, self.session = browser, b"", 0, None
        tab = self.send("Target.createTarget", url="about:blank")["targetId"]
        self.session = self.send("Target.attachToTarget", targetId=tab, flatten=True)["sessionId"]

    def send(self, method, **params):
        self.last_id += 1
        message = {"id": self.last_id, "method": method, "params": params}
        if self.session and not method.startswith("Browser."):
            message["sessionId"] = self.session
        self.browser.stdin.write(json.dumps(message).encode() + b"\0")
        self.browser.stdin.flush()
        while True:
            while b"\0" not in self.unread:
                more = self.browser.stdout.read1()
                assert more, "Chromium has quit"
                self.unread += more
            text, self.unread = self.unread.split(b"\0", 1)
            reply = json.loads(text)
            if reply.get("id") == self.last_id:
                assert "error" not in reply, reply
                return reply["result"]

    def evaluate(self, script):
        reply = self.send("Runtime.evaluate", expression=script, returnByValue=True, awaitPromise=True)
        assert "exceptionDetails" not in reply, reply
        return reply["result"].get("value")

    def wait_until(self, what, condition):
        deadline = time.monotonic() + 180
        while not condition():
            assert time.monotonic() < deadline, f"timed out waiting until {what}"
            time.sleep(0.1)

    def resize(self, width, height, is_touched=False):
        self.send("Emulation.setDeviceMetricsOverride",
                  width=width, height=height, deviceScaleFactor=1, mobile=is_touched)

    def text(self, selector):
        return self.evaluate(f"document.querySelector({json.dumps(selector)})?.textContent")

    def days_left(self):
        return int(self.text(".budget span").split()[0])

    def button(self, label):
        return (f"[...document.querySelectorAll('button')]"
                f".find(one => (one.ariaLabel ?? one.textContent.trim()) == {json.dumps(label)})")

    def press(self, *labels):
        for label in labels:
            self.evaluate(f"{self.button(label)}.click()")

    def is_disabled(self, label):
        return self.evaluate(f"{self.button(label)}.disabled")

    def frame(self):
        """Where the map is in the window."""
        return self.evaluate("document.querySelector('canvas').getBoundingClientRect().toJSON()")

    def place(self, column, row):
        """A cell's center in the window. Cells are 48 of the map's 1032 units apart, and rows 42."""
        frame = self.frame()
        scale = frame["width"] / 1032
        return (frame["x"] + (24 + 48 * column + 24 * (row % 2)) * scale,
                frame["y"] + (27 + 42 * row) * scale)

    def click_cell(self, column, row, button="left"):
        x, y = self.place(column, row)
        for kind in ["mousePressed", "mouseReleased"]:
            self.send("Input.dispatchMouseEvent", type=kind, x=x, y=y, button=button, clickCount=1)
