#!/usr/bin/env python3
"""Restarts Chromium's graphics under the built page, and checks that its pictures come back.

A page test can't wipe a canvas as the browser does, so this drives Chromium itself.
"""
import contextlib
import functools
import http.server
import json
import os
import shutil
import signal
import subprocess
import tempfile
import threading
import time

# The show needs twelve pins, but they needn't be right.
PINS = [{"pin": [monitor, monitor + 1]} for monitor in range(12)]

COUNT_RESTORED = """
  window.restored = 0;
  addEventListener("contextrestored", () => restored++, true);
"""

# Reading a canvas's own pixels would move it off the GPU, so each is copied to a small one.
PICTURES = """
  [...document.querySelectorAll("canvas")].map(canvas => {
    const pen = new OffscreenCanvas(120, 120).getContext("2d");
    pen.drawImage(canvas, 0, 0, 120, 120);
    return pen.getImageData(0, 0, 120, 120).data.join();
  })
"""


class QuietHandler(http.server.SimpleHTTPRequestHandler):
    def log_message(self, *_):
        pass


class Tab:
    """Speaks the DevTools protocol, over the two pipes that Chromium was started with."""

    def __init__(self, commands, replies):
        self.commands, self.replies, self.unread, self.last_id = commands, replies, b"", 0
        target = self.call("Target.createTarget", url="about:blank")["targetId"]
        self.session = self.call("Target.attachToTarget", targetId=target, flatten=True)["sessionId"]

    def call(self, method, **params):
        self.last_id += 1
        command = {"id": self.last_id, "method": method, "params": params}
        if not method.startswith(("Target.", "Browser.")):
            command["sessionId"] = self.session
        os.write(self.commands, json.dumps(command).encode() + b"\0")
        while True:
            while b"\0" not in self.unread:
                chunk = os.read(self.replies, 1 << 20)
                assert chunk, "Chromium has gone"
                self.unread += chunk
            text, self.unread = self.unread.split(b"\0", 1)
            reply = json.loads(text)
            if reply.get("id") == self.last_id:
                assert "error" not in reply, reply
                return reply["result"]

    def value(self, script):
        answer = self.call("Runtime.evaluate", expression=script, returnByValue=True, awaitPromise=True)
        assert "exceptionDetails" not in answer, answer
        return answer["result"].get("value")

    def wait_for(self, script):
        assert becomes_true(lambda: self.value(script)), f"this never became true: {script}"

    def visit(self, address, selector):
        self.call("Page.navigate", url=address)
        self.wait_for(f"!!document.querySelector({json.dumps(selector)})")


def becomes_true(condition, seconds=30):
    deadline = time.monotonic() + seconds
    while not condition():
        if time.monotonic() > deadline:
            return False
        time.sleep(0.2)
    return True


# Chromium gives up on the GPU after a few crashes, so each case has a browser of its own.
@contextlib.contextmanager
def open_tab():
    program = os.environ.get("CHROME_PATH") or os.environ.get("CHROME") or shutil.which("chromium")
    (their_input, commands), (replies, their_output) = os.pipe(), os.pipe()
    with tempfile.TemporaryDirectory(ignore_cleanup_errors=True) as profile:
        browser = subprocess.Popen(
            ["bash", "-c", f'exec "$@" 3<&{their_input} 4>&{their_output}', "bash", program,
             "--headless", "--no-sandbox", "--remote-debugging-pipe", f"--user-data-dir={profile}",
             "--use-angle=swiftshader", "--enable-unsafe-swiftshader", "--ignore-gpu-blocklist",
             "--enable-gpu-rasterization", "--force-prefers-reduced-motion", "--window-size=1280,800"],
            pass_fds=[their_input, their_output], stderr=subprocess.DEVNULL, start_new_session=True)
        os.close(their_input)
        os.close(their_output)
        try:
            yield Tab(commands, replies)
        finally:
            os.killpg(browser.pid, signal.SIGKILL)
            browser.wait()
            os.close(commands)
            os.close(replies)


def state_of(tab):
    return tab.value("[document.body.innerText, localStorage.game]")


def is_blank(picture):
    return set(picture) == {"0", ","}


def check(address, name, moves, canvas_count):
    with open_tab() as tab:
        record = {"level": "premiere", "number": 5, "moves": moves}
        tab.visit(address + "icon.svg", "svg")
        tab.value(f"localStorage.game = {json.dumps(json.dumps(record))}")
        tab.visit(address, "#plan")
        tab.wait_for(f"document.querySelectorAll('canvas').length == {canvas_count}")
        assert becomes_true(lambda: not any(map(is_blank, tab.value(PICTURES)))), name
        pictures, state = tab.value(PICTURES), state_of(tab)

        tab.value(COUNT_RESTORED)
        tab.call("Browser.crashGpuProcess")
        tab.wait_for(f"restored == {canvas_count}")

        def changed():
            return [at for at, now in enumerate(tab.value(PICTURES)) if now != pictures[at]]

        assert becomes_true(lambda: not changed(), 10), f"{name}: canvases {changed()} didn't come back"
        assert state_of(tab) == state, f"{name}: the game has changed"


def main():
    handler = functools.partial(QuietHandler, directory=os.environ["SITE"])
    server = http.server.ThreadingHTTPServer(("127.0.0.1", 0), handler)
    threading.Thread(target=server.serve_forever, daemon=True).start()
    address = f"http://127.0.0.1:{server.server_port}/"

    # There are twelve monitors, the desk and the plan.
    check(address, "after a flash", ["flash"], 14)
    check(address, "while a cue is called", ["flash", *PINS, "go_live"], 14)


if __name__ == "__main__":
    main()
