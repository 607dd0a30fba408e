#!/usr/bin/env python3
"""Looks at the built page's pixels with forced colors, which Stet's test tabs can't turn on."""
import functools
import http.server
import json
import os
import shutil
import subprocess
import sys
import tempfile
import threading
import time

# For each match, the contrast with its top left pixel of its middle one, and of its strongest.
MEASURE = """async (png, selector) => {
  const bytes = Uint8Array.from(atob(png), c => c.charCodeAt(0))
  const picture = await createImageBitmap(new Blob([bytes]))
  const pen = new OffscreenCanvas(picture.width, picture.height).getContext("2d")
  pen.drawImage(picture, 0, 0)
  const linear = c => c <= 10 ? c / 3294 : ((c / 255 + 0.055) / 1.055) ** 2.4
  return [...document.querySelectorAll(selector)].map(element => {
    const box = element.getBoundingClientRect()
    const { data, width, height } = pen.getImageData(
      ...[box.x, box.y, box.width, box.height].map(Math.round))
    const lights = Array.from({ length: width * height }, (_, i) => 0.05
      + [0.2126, 0.7152, 0.0722].reduce((sum, w, c) => sum + w * linear(data[4 * i + c]), 0))
    const contrasts = lights.map(light => Math.max(light / lights[0], lights[0] / light))
    return {
      middle: contrasts[(height >> 1) * width + (width >> 1)],
      most: contrasts.reduce((a, b) => Math.max(a, b)),
    }
  })
}"""

READABLE = 4.5


class Page:
    """A tab in Chromium, driven over a pipe by the DevTools protocol."""

    def __init__(self, chromium, address):
        self.chromium, self.address = chromium, address
        self.unread, self.calls, self.session = b"", 0, {}
        target = self.call("Target.createTarget", url="about:blank")
        self.session = self.call("Target.attachToTarget", flatten=True, **target)
        self.call("Emulation.setDeviceMetricsOverride",
                  width=1280, height=800, deviceScaleFactor=1, mobile=False)

    def call(self, method, **params):
        self.calls += 1
        message = {"id": self.calls, "method": method, "params": params, **self.session}
        self.chromium.stdin.write(json.dumps(message).encode() + b"\0")
        self.chromium.stdin.flush()
        while True:
            while b"\0" not in self.unread:
                self.unread += self.chromium.stdout.read1() or sys.exit("Chromium has gone")
            text, self.unread = self.unread.split(b"\0", 1)
            reply = json.loads(text)
            if reply.get("id") == self.calls:
                assert "result" in reply, reply
                return reply["result"]

    def run(self, script):
        reply = self.call(
            "Runtime.evaluate", expression=script, awaitPromise=True, returnByValue=True)
        assert "exceptionDetails" not in reply, reply
        return reply["result"].get("value")

    def wait_for(self, selector):
        deadline = time.monotonic() + 60
        while not self.run(f"!!document.querySelector({selector!r})"):
            assert time.monotonic() < deadline, f"{selector} never appeared"
            time.sleep(0.05)

    def click(self, selector):
        self.run(f"document.querySelector({selector!r}).click()")

    def open(self, scheme, best):
        """Loads the page with these stars saved, by breakfast."""
        self.call("Emulation.setEmulatedMedia", features=[
            {"name": "forced-colors", "value": "active"},
            {"name": "prefers-color-scheme", "value": scheme},
        ])
        scores = {"best": {name: {"stars": stars, "error": 0} for name, stars in best.items()}}
        for _ in range(2):
            self.run("document.body.replaceChildren()")
            self.call("Page.navigate", url=self.address)
            self.wait_for(".menu")
            self.run(f"localStorage['juice-in-orbit.scores'] = {json.dumps(scores)!r}")

        # A tooltip would cover the row above the pointer.
        self.run("document.styleSheets[0].insertRule('[role=tooltip] { opacity: 0 !important }',"
                 " document.styleSheets[0].cssRules.length)")

    def cut_and_serve(self, drops):
        """Cuts Half and half in the first frame that has this many drops on the right."""
        self.run("""(async () => {
          const press = key => cabin.dispatchEvent(new KeyboardEvent("keydown", {key, bubbles: true}))
          const on_right = () => +document.querySelector(".meter span + span")?.innerText
          while (!(on_right() >= %d)) await new Promise(requestAnimationFrame)
          press(" ")
          press("s")
        })()""" % drops)
        self.wait_for(".result")

    def measure(self, selector):
        self.run("document.getAnimations().forEach(animation => animation.finish())")
        png = self.call("Page.captureScreenshot", optimizeForSpeed=True)["data"]
        found = self.run(f"({MEASURE})({png!r}, {selector!r})")
        assert found, f"nothing matches {selector}"
        return found

    def stars(self, selector):
        """How many look earned in each row of three, which is to say solid."""
        solid = [star["middle"] >= 3 for star in self.measure(f"{selector} .stars svg")]
        return [sum(solid[i:i + 3]) for i in range(0, len(solid), 3)]

    def scissors(self):
        """Whether each pair looks unspent, which is to say at least half as strong as the text."""
        text = self.measure(".snips b")[0]["most"]
        return [pair["most"] >= text / 2 for pair in self.measure(".snips svg")]

    def is_readable(self, selector):
        return [part["most"] >= READABLE for part in self.measure(selector)]


def a_mutiny_shows_no_star(page, scheme):
    page.open(scheme, {})
    page.cut_and_serve(18)
    yield "the result's stars", page.stars(".result"), [0]
    yield "the menu's stars", page.stars(".menu"), [0] * 8
    yield "the scissors", page.scissors(), [True, False]
    yield "the current number", page.is_readable("[aria-current=true] b"), [True]
    page.click("[aria-label='How to play']")
    page.wait_for("dialog")
    yield "the help's stars", page.stars("dialog"), [1, 2, 3]


def looks_as_labeled(page, place):
    """What's seen there has to agree with what a screen reader is told."""
    labels = page.run(f"[...document.querySelectorAll('{place} .stars')].map(row => row.ariaLabel)")
    yield f"the stars in {place}", page.stars(place), [int(label[0]) for label in labels]
    faint = [star for star in page.measure(f"{place} .stars svg") if star["most"] < 3]
    yield f"faint stars in {place}", faint, []


def every_choice_can_be_read(page, scheme):
    page.open(scheme, {"thirds": 1, "unclipped": 2, "cat": 3})
    for choice in [f".menu > button:nth-of-type({n})" for n in [1, 2, 3, 4, 9]] + [".tour"]:
        page.click(choice)
        box = page.run(f"document.querySelector({choice!r}).getBoundingClientRect().toJSON()")
        for x, y in [(0, 0), (box["x"] + 5, box["y"] + 5)]:
            page.call("Input.dispatchMouseEvent", type="mouseMoved", x=x, y=y)
            yield from looks_as_labeled(page, ".menu")
            marks = page.is_readable(".menu button > :is(b, svg)")
            yield f"what can be read with {choice} chosen", marks, [True] * 10
        yield f"the scissors at {choice}", set(page.scissors()), {True}


def a_starred_result_looks_as_labeled(page, scheme):
    page.open(scheme, {})
    page.cut_and_serve(55)
    yield "the result's stars", page.stars(".result"), [2]
    yield from looks_as_labeled(page, "main")


CHECKS = [a_mutiny_shows_no_star, every_choice_can_be_read, a_starred_result_looks_as_labeled]


class Files(http.server.SimpleHTTPRequestHandler):
    def log_message(self, *_):
        pass


def main():
    files = functools.partial(Files, directory=os.environ["SITE"])
    server = http.server.ThreadingHTTPServer(("127.0.0.1", 0), files)
    threading.Thread(target=server.serve_forever, daemon=True).start()
    program = os.environ.get("CHROME_PATH") or shutil.which("chromium") or "google-chrome"
    wrong = 0
    with tempfile.TemporaryDirectory(ignore_cleanup_errors=True) as profile:
        # Chromium reads from descriptor 3 and writes to 4. It only loads this site, and its
        # sandbox can't start in a container.
        chromium = subprocess.Popen(
            ["sh", "-c", 'exec "$@" 3<&0 4>&1 >/dev/null', "sh", program, "--headless",
             "--no-sandbox", "--remote-debugging-pipe", f"--user-data-dir={profile}"],
            stdin=subprocess.PIPE, stdout=subprocess.PIPE, stderr=subprocess.DEVNULL)
        try:
            page = Page(chromium, f"http://127.0.0.1:{server.server_port}/")
            for scheme in ["dark", "light"]:
                for check in CHECKS:
                    for what, seen, expected in check(page, scheme):
                        if seen != expected:
                            print(f"{scheme}, {what}: {seen}, and not {expected}")
                            wrong += 1
        finally:
            chromium.terminate()
            chromium.wait()
    sys.exit(1 if wrong else 0)


main()
