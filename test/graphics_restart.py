#!/usr/bin/env python3
"""Plays the built page in Chromium while the browser loses its canvases and gives them back.

A page test can't do that to a 2D canvas. Here the page's frames, clock and random numbers are
supplied by the script, so that two runs of the same play end in the same picture.
"""
import functools
import http.server
import json
import os
import shutil
import subprocess
import tempfile
import threading
import time

# This runs before the page does.
STAGEHAND = """
let now = 0, seed = 1, waiting = [];
performance.now = () => now;
crypto.getRandomValues = array => {
  const bytes = new Uint8Array(array.buffer, array.byteOffset, array.byteLength);
  bytes.set(bytes.map(() => seed = seed * 16807 % 2147483647));
  return array;
};
requestAnimationFrame = callback => waiting.push(callback);
cancelAnimationFrame = () => {};

const contexts = new Set(), getContext = HTMLCanvasElement.prototype.getContext;
HTMLCanvasElement.prototype.getContext = function (...options) {
  const context = getContext.apply(this, options);
  contexts.add(context);
  return context;
};

// The canvases that the last frame drew on or from.
const in_use = new Set(), drawImage = CanvasRenderingContext2D.prototype.drawImage;
CanvasRenderingContext2D.prototype.drawImage = function (source, ...place) {
  in_use.add(this.canvas).add(source);
  drawImage.call(this, source, ...place);
};

// Does what the standard has a browser do when it loses some canvases and gives them back.
function wipe(canvases) {
  for (const canvas of canvases) canvas.dispatchEvent(new Event("contextlost"));
  for (const canvas of canvases) canvas.getContext("2d").reset();
  for (const canvas of canvases) canvas.dispatchEvent(new Event("contextrestored"));
}

const pause = () => new Promise(resume => setTimeout(resume));
const yard = () => document.querySelector("canvas");
const words = () => document.body.innerText;

async function press(label) {
  const name = control => control.ariaLabel ?? control.textContent;
  [...document.querySelectorAll("button, input")].find(control => name(control) == label).click();
  await pause();
}

// Each frame runs four ticks.
async function play(frames) {
  for (let frame = 0; frame < frames; frame++) {
    now += 100;
    in_use.clear();
    for (const callback of waiting.splice(0)) callback(now);
    await pause();
  }
}

// The average color and opacity of each cell of a grid over the yard.
function picture() {
  const small = new OffscreenCanvas(60, 30).getContext("2d", { willReadFrequently: true });
  small.imageSmoothingQuality = "high";
  small.drawImage(yard(), 0, 0, 60, 30);
  return [...small.getImageData(0, 0, 60, 30).data];
}
"""


class Browser:
    """Talks to Chromium over its debugging pipe, which is its files 3 and 4."""

    def __init__(self, profile):
        program = os.environ.get("CHROME_PATH") or shutil.which("chromium") or "google-chrome"
        flags = [
            "--headless", "--remote-debugging-pipe", f"--user-data-dir={profile}",
            "--use-angle=swiftshader", "--enable-unsafe-swiftshader", "--ignore-gpu-blocklist",
            "--enable-gpu-rasterization", "--disable-gpu-process-crash-limit",
        ]
        if os.geteuid() == 0:
            flags.append("--no-sandbox")  # Chromium won't start as root with its sandbox.
        self.process = subprocess.Popen(
            ["sh", "-c", 'exec "$@" 3<&0 4>&1 >/dev/null', "sh", program, *flags],
            stdin=subprocess.PIPE, stdout=subprocess.PIPE, stderr=subprocess.DEVNULL,
        )
        self.unread, self.calls = b"", 0

    def call(self, method, session=None, **params):
        self.calls += 1
        request = {"id": self.calls, "method": method, "params": params}
        if session:
            request["sessionId"] = session
        self.process.stdin.write(json.dumps(request).encode() + b"\0")
        self.process.stdin.flush()
        while True:
            while b"\0" not in self.unread:
                more = self.process.stdout.read1()
                assert more, "Chromium has gone"
                self.unread += more
            message, self.unread = self.unread.split(b"\0", 1)
            reply = json.loads(message)
            if reply.get("id") == self.calls:
                assert "result" in reply, reply
                return reply["result"]


class Tab:
    def __init__(self, browser, address):
        self.browser = browser
        self.target = browser.call("Target.createTarget", url="about:blank")["targetId"]
        attached = browser.call("Target.attachToTarget", targetId=self.target, flatten=True)
        self.call = functools.partial(browser.call, session=attached["sessionId"])
        self.call("Page.enable")
        self.call("Page.addScriptToEvaluateOnNewDocument", source=STAGEHAND)
        self.call(
            "Emulation.setDeviceMetricsOverride",
            width=900, height=650, deviceScaleFactor=1, mobile=False,
        )
        self.call("Page.navigate", url=address)
        self.wait_for("typeof contexts == 'object' && contexts.size > 1 && waiting.length > 0")

    def run(self, code):
        reply = self.call(
            "Runtime.evaluate", expression=code, awaitPromise=True, returnByValue=True
        )
        assert "exceptionDetails" not in reply, reply
        return reply["result"].get("value")

    def wait_for(self, condition):
        deadline = time.monotonic() + 60
        while not self.run(condition):
            assert time.monotonic() < deadline, f"gave up waiting for {condition}"
            time.sleep(0.05)

    def look(self):
        return self.run("[picture(), words(), document.querySelectorAll('.pegs :checked').length]")

    def close(self):
        self.browser.call("Target.closeTarget", targetId=self.target)


def through_a_crash(tab, has_mishap):
    """Pulls a peg, has the GPU crash, and then lifts the linen."""
    tab.run("play(2).then(() => press('Sheets')).then(() => play(2))")
    tab.run("press('Peg 1 of the blue stripes').then(() => play(3))")
    if has_mishap:
        tab.run("var is_back = false; yard().oncontextrestored = () => is_back = true")
        tab.browser.call("Browser.crashGpuProcess")
    tab.run("play(2)")
    if has_mishap:
        tab.wait_for("is_back && [...contexts].every(context => !context.isContextLost())")
    tab.run("play(3)")
    restored = tab.look()
    tab.run("press('Lift the white linen').then(() => play(20))")
    later = tab.look()
    assert restored[2] == 27 and "behind the white linen" in restored[1]
    assert "behind the white linen" not in later[1]
    return [restored, later]


def through_each_loss(tab, has_mishap):
    """Loses each canvas by itself, since they needn't come back together, and then all of them."""
    tab.run("play(3)")
    count = tab.run("in_use.size")
    assert count > 1
    looks = []
    for start, end in [(index, index + 1) for index in range(count)] + [(0, count)]:
        if has_mishap:
            tab.run(f"wipe([...in_use].slice({start}, {end}))")
        tab.run("play(2)")
        looks.append(tab.look())
    return looks


def compare(browser, address, story):
    """Plays a story without its mishap and with it, and expects to see the same."""
    runs = []
    for has_mishap in [False, True]:
        tab = Tab(browser, address)
        runs.append(story(tab, has_mishap))
        tab.close()
    for step, (right, seen) in enumerate(zip(*runs)):
        where = f"{story.__name__}, at look {step}"
        assert seen[1:] == right[1:], f"{where}: it isn't the same day"

        # A canvas that has been painted afresh can differ by a little rounding.
        worst = max(abs(a - b) for a, b in zip(seen[0], right[0]))
        assert worst <= 4, f"{where}: the picture is off by {worst} of 255"


class QuietFiles(http.server.SimpleHTTPRequestHandler):
    def log_message(self, *_):
        pass


files = functools.partial(QuietFiles, directory=os.environ["SITE"])
server = http.server.ThreadingHTTPServer(("127.0.0.1", 0), files)
threading.Thread(target=server.serve_forever, daemon=True).start()
with tempfile.TemporaryDirectory(ignore_cleanup_errors=True) as folder:
    chromium = Browser(folder)
    try:
        for story in [through_each_loss, through_a_crash]:
            compare(chromium, f"http://127.0.0.1:{server.server_port}/", story)
    finally:
        chromium.process.terminate()
        chromium.process.wait()
