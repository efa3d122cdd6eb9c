#!/usr/bin/env python3
"""Resets the built page's graphics, and expects the same pixels as on a page that had no reset.

A page test can't take a canvas's context away, so this drives Chromium itself.
"""
import contextlib
import functools
import http.server
import json
import os
import random
import shutil
import subprocess
import sys
import tempfile
import threading

# This runs before the page does. It hands out the frames, which take a tenth of a second each, and
# imitates a reset as the HTML standard describes one.
STAND_IN = """
const canvases = new Set(), lost = new Set();
const getContext = HTMLCanvasElement.prototype.getContext;
HTMLCanvasElement.prototype.getContext = function (...options) {
  canvases.add(this);
  return getContext.apply(this, options);
};
CanvasRenderingContext2D.prototype.isContextLost = function () { return lost.has(this.canvas); };

function signal(canvas, event) {
  canvas.getContext("2d").reset();
  canvas.dispatchEvent(new Event(event));
}
function blank(canvas) {
  canvas.getContext("2d").putImageData(new ImageData(canvas.width, canvas.height), 0, 0);
}
function lose(some) {
  for (const canvas of some) { lost.add(canvas); signal(canvas, "contextlost"); }
}
function restore(some) {
  for (const canvas of some) { lost.delete(canvas); signal(canvas, "contextrestored"); }
}

let now = 0, requests = 0;
const waiting = new Map();
requestAnimationFrame = callback => { waiting.set(++requests, callback); return requests; };
cancelAnimationFrame = request => waiting.delete(request);
const pause = () => new Promise(resume => setTimeout(resume));
async function runFrames(count) {
  for (let frame = 0; frame < count; frame++) {
    now += 100;
    for (const [request, callback] of [...waiting]) { waiting.delete(request); callback(now); }
    await pause();
  }
}
async function start() {
  while (!document.querySelector("#lens") || waiting.size == 0) await pause();
  while (document.querySelector("#stuck").textContent != "3") await runFrames(1);
  await runFrames(10);
}
"""

PICTURES = '["#stage", "#lens"].map(id => document.querySelector(id).toDataURL())'
NOTES = '["#catches", "#stuck", "#standing"].map(id => +document.querySelector(id).textContent)'


class Tab:
    """Speaks DevTools' protocol over Chromium's pipes."""

    def __init__(self, process, address):
        self.process, self.address, self.calls, self.unread, self.session = process, address, 0, b"", {}
        target = self.call("Target.createTarget", url="about:blank")
        self.session = self.call("Target.attachToTarget", flatten=True, **target)
        self.call("Page.enable")
        self.call("Page.addScriptToEvaluateOnNewDocument", source=STAND_IN)

    def call(self, method, **params):
        self.calls += 1
        message = {"id": self.calls, "method": method, "params": params, **self.session}
        self.process.stdin.write(json.dumps(message).encode() + b"\0")
        self.process.stdin.flush()
        while True:
            while b"\0" not in self.unread:
                self.unread += self.process.stdout.read1() or sys.exit("Chromium has stopped")
            line, self.unread = self.unread.split(b"\0", 1)
            reply = json.loads(line)
            if reply.get("id") == self.calls:
                return reply["result"]

    def run(self, code):
        reply = self.call("Runtime.evaluate", expression=code, awaitPromise=True, returnByValue=True)
        assert "exceptionDetails" not in reply, reply
        return reply["result"].get("value")

    def resize(self, width):
        self.call("Emulation.setDeviceMetricsOverride", width=width, height=600, deviceScaleFactor=1, mobile=False)

    def open(self):
        self.resize(1000)
        self.call("Page.navigate", url=self.address)
        self.run("start()")

    def press(self, key):
        for kind in ["keyDown", "keyUp"]:
            self.call("Input.dispatchKeyEvent", type=kind, key=key, code="Key" + key.upper())


class Quiet(http.server.SimpleHTTPRequestHandler):
    def log_message(self, *_):
        pass


@contextlib.contextmanager
def open_tab(*flags):
    named = [os.environ.get("CHROME"), os.environ.get("CHROME_PATH"), "chromium", "google-chrome"]
    chromium = next(filter(None, map(shutil.which, filter(None, named))), None) or sys.exit("no Chromium")
    handler = functools.partial(Quiet, directory=os.environ["SITE"])
    server = http.server.ThreadingHTTPServer(("127.0.0.1", 0), handler)
    threading.Thread(target=server.serve_forever, daemon=True).start()
    with tempfile.TemporaryDirectory(ignore_cleanup_errors=True) as profile:
        # Chromium reads from descriptor 3 and writes to 4, and can't sandbox itself as root.
        command = ["sh", "-c", 'exec "$@" 3<&0 4>&1 >/dev/null 2>&1', "sh", chromium, "--headless"]
        command += ["--remote-debugging-pipe", "--no-sandbox", f"--user-data-dir={profile}", *flags]
        with subprocess.Popen(command, stdin=subprocess.PIPE, stdout=subprocess.PIPE) as process:
            try:
                yield Tab(process, f"http://127.0.0.1:{server.server_port}/")
            finally:
                process.terminate()


def pull_after_a_reset(tab, reset):
    tab.open()
    reset("lose(canvases)")
    tab.run("runFrames(2)")
    reset("restore(canvases)")
    tab.run("runFrames(1)")
    yield "the first frame", tab.run(PICTURES)
    tab.press("s")
    tab.run("runFrames(60)")
    assert tab.run(NOTES) == [0, 2, 8]
    yield "after a pull", tab.run(PICTURES)


def each_canvas_alone(tab, reset):
    """The browser resets each canvas in its own time, also those that are off the page."""
    tab.open()
    for index in range(tab.run("canvases.size")):
        tab.open()
        reset(f"lose([[...canvases][{index}]])")
        tab.run("runFrames(1)")
        reset("restore([...lost])")
        tab.run("runFrames(1)")
        yield f"canvas {index} alone", tab.run(PICTURES)


def only_the_events(tab, reset):
    """The pictures are blanked with no sign of it but an event on the page's canvases, and no way to ask."""
    tab.open()
    reset("delete CanvasRenderingContext2D.prototype.isContextLost; canvases.forEach(blank)")
    reset('restore(document.querySelectorAll("canvas"))')
    tab.run("runFrames(1)")
    yield "only the events", tab.run(PICTURES)


def resets_during_moves(tab, reset):
    """With no frame between a loss and its end, it's as if the tab had been hidden."""
    draw = random.Random(1)
    tab.open()
    for turn, key in enumerate("tpsbrtsr"):
        tab.press(key)
        tab.run(f"runFrames({draw.randrange(8)})")
        reset("lose(canvases)")
        if turn % 3 == 2:
            tab.resize(1000 + turn)
        first = ["canvases", "[...lost].filter(it => it.isConnected)", "[...lost].filter(it => !it.isConnected)"]
        for some in [draw.choice(first), "[...lost]"]:
            tab.run(f"runFrames({draw.randrange(3)})")
            reset(f"restore({some})")
        tab.run("runFrames(1)")
        yield f"move {turn}", tab.run(PICTURES)


def main():
    faults = []
    with open_tab("--disable-gpu") as tab:
        for play in [pull_after_a_reset, each_canvas_alone, only_the_events, resets_during_moves]:
            expected = list(play(tab, reset=lambda _: None))
            for (moment, shown), (_, right) in zip(play(tab, reset=tab.run), expected):
                faults += [f"{moment}: the {name} differs" for name, a, b in zip(["stage", "lens"], shown, right) if a != b]
    sys.exit("\n".join(faults) or None)


if __name__ == "__main__":
    main()
