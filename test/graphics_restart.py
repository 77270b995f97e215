#!/usr/bin/env python3
"""Checks that every picture on the built page comes back after the browser's graphics restart.

A page test can't wipe a canvas, so this drives Chromium itself. It takes the steps that the HTML
standard gives for a lost context. With --crash, it really crashes the GPU process, which is slow.
"""
import collections
import contextlib
import functools
import http.server
import json
import os
import shutil
import signal
import subprocess
import sys
import tempfile
import threading
import time

CRASHES = "--crash" in sys.argv
GPU_FLAGS = ["--use-angle=swiftshader", "--enable-unsafe-swiftshader", "--ignore-gpu-blocklist",
             "--enable-gpu-rasterization"] if CRASHES else ["--disable-gpu"]

# The show needs twelve pins, but they needn't be right.
PINS = [{"pin": [monitor, monitor + 1]} for monitor in range(12)]
CUE = [{"cut_to": 0}, "next_cue"]

# Between them these have every view that holds a canvas. There are always twelve monitors, the desk
# and the plan.
Screen = collections.namedtuple("Screen", "name level moves canvas_count button", defaults=[None])
SCREENS = [
    Screen("after a flash", "premiere", [], 14, "Flash the lights"),
    Screen("with a sketch", "matinee", ["flash", PINS[0]], 15),
    Screen("the welcome and the help", "tour", [], 30, "How to play"),
    Screen("while a cue is called", "premiere", ["flash", *PINS, "go_live"], 14),
    Screen("once Pip has danced", "premiere", [*PINS, "go_live", CUE[0]], 14),
    Screen("after the show", "premiere", ["flash", *PINS, "go_live", *CUE * 8], 14),
]

COUNT_RESTORED = """
  window.restored = 0;
  addEventListener("contextrestored", () => restored++, true);
"""

WIPE = """
  for (const canvas of document.querySelectorAll("canvas")) {
    canvas.getContext("2d").reset();
    if (canvas.dispatchEvent(new Event("contextlost", {cancelable: true}))) {
      setTimeout(() => canvas.dispatchEvent(new Event("contextrestored")), 100);
    }
  }
"""

# Reading a canvas's own pixels would move it off the GPU, so each is copied to a small one.
PICTURES = """
  [...document.querySelectorAll("canvas")].map(canvas => {
    const pen = new OffscreenCanvas(120, 120).getContext("2d");
    pen.drawImage(canvas, 0, 0, 120, 120);
    return pen.getImageData(0, 0, 120, 120).data.join();
  })
"""


class QuietHandler(http.server.SimpleHTTPRequestHandler):
    def log_message(self, *_):
        pass


class Tab:
    """Speaks the DevTools protocol, over the two pipes that Chromium was started with."""

    def __init__(self, commands, replies):
        self.commands, self.replies, self.unread, self.last_id = commands, replies, b"", 0
        target = self.call("Target.createTarget", url="about:blank")["targetId"]
        self.session = self.call("Target.attachToTarget", targetId=target, flatten=True)["sessionId"]

    def call(self, method, **params):
        self.last_id += 1
        command = {"id": self.last_id, "method": method, "params": params}
        if not method.startswith(("Target.", "Browser.")):
            command["sessionId"] = self.session
        os.write(self.commands, json.dumps(command).encode() + b"\0")
        while True:
            while b"\0" not in self.unread:
                chunk = os.read(self.replies, 1 << 20)
                assert chunk, "Chromium has gone"
                self.unread += chunk
            text, self.unread = self.unread.split(b"\0", 1)
            reply = json.loads(text)
            if reply.get("id") == self.last_id:
                assert "error" not in reply, reply
                return reply["result"]

    def value(self, script):
        answer = self.call("Runtime.evaluate", expression=script, returnByValue=True, awaitPromise=True)
        assert "exceptionDetails" not in answer, answer
        return answer["result"].get("value")

    def wait_for(self, script):
        assert becomes_true(lambda: self.value(script)), f"this never became true: {script}"

    def visit(self, address, selector):
        self.call("Page.navigate", url=address)
        self.wait_for(f"!!document.querySelector({json.dumps(selector)})")


def becomes_true(condition, seconds=30):
    deadline = time.monotonic() + seconds
    while not condition():
        if time.monotonic() > deadline:
            return False
        time.sleep(0.2)
    return True


# Chromium gives up on the GPU after a few crashes, so each case has a browser of its own.
@contextlib.contextmanager
def open_tab():
    program = os.environ.get("CHROME_PATH") or os.environ.get("CHROME") or shutil.which("chromium")
    (their_input, commands), (replies, their_output) = os.pipe(), os.pipe()
    with tempfile.TemporaryDirectory(ignore_cleanup_errors=True) as profile:
        browser = subprocess.Popen(
            ["bash", "-c", f'exec "$@" 3<&{their_input} 4>&{their_output}', "bash", program,
             "--headless", "--no-sandbox", "--remote-debugging-pipe", f"--user-data-dir={profile}",
             "--force-prefers-reduced-motion", "--window-size=1280,800", *GPU_FLAGS],
            pass_fds=[their_input, their_output], stderr=subprocess.DEVNULL, start_new_session=True)
        os.close(their_input)
        os.close(their_output)
        try:
            yield Tab(commands, replies)
        finally:
            os.killpg(browser.pid, signal.SIGKILL)
            browser.wait()
            os.close(commands)
            os.close(replies)


def state_of(tab):
    return tab.value("[document.body.innerText, localStorage.game]")


def is_blank(picture):
    return set(picture) == {"0", ","}


def still_pictures(tab):
    """Waits for every canvas to be painted, and for Pip to finish the step."""
    seen = []

    def is_still():
        seen.append(tab.value(PICTURES))
        return seen[-5:] == [seen[-1]] * 5 and not any(map(is_blank, seen[-1]))

    assert becomes_true(is_still, 60), "the pictures never settled"
    return seen[-1]


def lost_pictures(address, screen):
    """Returns the position of each canvas that doesn't come back as it was."""
    with open_tab() as tab:
        record = {"level": screen.level, "number": 5, "moves": screen.moves}
        tab.visit(address + "icon.svg", "svg")
        tab.value(f"localStorage.game = {json.dumps(json.dumps(record))}")
        tab.visit(address, "#plan")
        if screen.button:
            tab.value(f"document.querySelector(\"[aria-label='{screen.button}']\").click()")
        tab.wait_for(f"document.querySelectorAll('canvas').length == {screen.canvas_count}")
        pictures, state = still_pictures(tab), state_of(tab)

        tab.value(COUNT_RESTORED)
        if CRASHES:
            tab.call("Browser.crashGpuProcess")
        else:
            tab.value(WIPE)
        tab.wait_for(f"restored == {screen.canvas_count}")

        def changed():
            return [at for at, now in enumerate(tab.value(PICTURES)) if now != pictures[at]]

        becomes_true(lambda: not changed(), 10)
        assert state_of(tab) == state, "the game has changed"
        return changed()


def main():
    handler = functools.partial(QuietHandler, directory=os.environ["SITE"])
    server = http.server.ThreadingHTTPServer(("127.0.0.1", 0), handler)
    threading.Thread(target=server.serve_forever, daemon=True).start()
    address = f"http://127.0.0.1:{server.server_port}/"
    lost = {screen.name: lost_pictures(address, screen) for screen in SCREENS}
    assert not any(lost.values()), f"these canvases didn't come back: {lost}"


if __name__ == "__main__":
    main()
