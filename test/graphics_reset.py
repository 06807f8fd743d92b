#!/usr/bin/env python3
"""Makes Chromium lose its graphics, as no page test can, and checks that the picture comes back.

Run it with `stet test --scripts`, which names the built site in SITE. With --accelerated, it draws
on an emulated GPU, where a reset wipes more. That's slow, so it has a script of its own in slow/.
"""
import contextlib
import functools
import http.server
import json
import os
import shutil
import subprocess
import sys
import tempfile
import threading

ACCELERATED = [
    "--use-gl=angle", "--use-angle=swiftshader", "--enable-unsafe-swiftshader", "--enable-gpu",
    "--enable-gpu-rasterization", "--ignore-gpu-blocklist",
]

# Frames keep coming, but their time moves only in `play`, so any screen can be held still.
HARNESS = """
  let time = 0, step = 0
  const requestFrame = requestAnimationFrame
  requestAnimationFrame = draw => requestFrame(() => draw(time))
  requestFrame(function tick() { time += step; requestFrame(tick) })

  async function frames(count) { while (count--) await new Promise(requestFrame) }
  async function until(isDone) { while (!isDone()) await frames(1) }
  async function play(isDone) { step = 250; await until(isDone); step = 0; await frames(2) }
  function text(selector) { return document.querySelector(selector)?.textContent ?? "" }
  function canvases() { return [...document.querySelectorAll("canvas")] }
  function heard(event) {
    return Promise.all(canvases().map(it => new Promise(done => it.addEventListener(event, done))))
  }
"""


class Tab:
    """One tab of a Chromium that's driven through DevTools."""

    def __init__(self, process):
        self.process, self.unread, self.calls, self.session = process, b"", 0, None
        self.target = self.call("Target.createTarget", url="about:blank")["targetId"]
        attached = self.call("Target.attachToTarget", targetId=self.target, flatten=True)
        self.session = attached["sessionId"]

    def call(self, method, **params):
        self.calls += 1
        message = {"id": self.calls, "method": method, "params": params}
        if not method.startswith(("Browser.", "Target.")):
            message["sessionId"] = self.session
        self.process.stdin.write(json.dumps(message).encode() + b"\0")
        self.process.stdin.flush()
        while True:
            while b"\0" not in self.unread:
                more = self.process.stdout.read1()
                assert more, f"Chromium ended, or ran out of time, in {method} {params}"
                self.unread += more
            line, self.unread = self.unread.split(b"\0", 1)
            reply = json.loads(line)
            if reply.get("id") == self.calls:
                assert "error" not in reply, reply
                return reply["result"]

    def run(self, code):
        reply = self.call("Runtime.evaluate", expression=code, awaitPromise=True)
        assert "exceptionDetails" not in reply, reply
        return reply["result"].get("value")

    def click(self, selector):
        self.run(f"document.querySelector({selector!r}).click()")

    def picture(self):
        """Every pixel of every canvas, and the words on the screen."""
        self.run("frames(3)")
        return self.run("canvases().map(it => it.toDataURL()) + document.body.innerText")

    def reset_graphics(self, meanwhile=lambda: None):
        self.run("lost = heard('contextlost'); restored = heard('contextrestored'); null")
        self.call("Browser.crashGpuProcess")
        self.run("lost")
        meanwhile()
        self.run("restored")

    def reset_graphics_while_away(self):
        other = self.call("Target.createTarget", url="about:blank")["targetId"]
        self.call("Target.activateTarget", targetId=other)
        assert self.run("document.hidden")

        # A hidden tab may be told nothing until it's shown.
        self.run("restored = heard('contextrestored'); null")
        self.call("Browser.crashGpuProcess")
        self.call("Target.closeTarget", targetId=other)
        self.call("Target.activateTarget", targetId=self.target)
        self.run("restored")


@contextlib.contextmanager
def open_game(chromium, flags, address):
    with tempfile.TemporaryDirectory(ignore_cleanup_errors=True) as profile:
        # DevTools reads from descriptor 3 and writes to 4.
        command = [
            "sh", "-c", 'exec "$@" 3<&0 4>&1 >/dev/null 2>&1', "sh", chromium, "--headless",
            "--no-sandbox", "--remote-debugging-pipe", "--disable-gpu-process-crash-limit",
            f"--user-data-dir={profile}", *flags,
        ]
        with subprocess.Popen(command, stdin=subprocess.PIPE, stdout=subprocess.PIPE) as process:
            watchdog = threading.Timer(480, process.kill)
            watchdog.start()
            try:
                tab = Tab(process)
                tab.call("Page.enable")
                tab.call("Page.addScriptToEvaluateOnNewDocument", source=HARNESS)
                tab.call(
                    "Emulation.setDeviceMetricsOverride",
                    width=390, height=440, deviceScaleFactor=1, mobile=False,
                )
                tab.call("Page.navigate", url=address)
                tab.run("until(() => text('nav'))")
                yield tab
            finally:
                watchdog.cancel()
                process.terminate()


def faults(tab):
    """Goes through every screen, and yields each reset after which the picture isn't as it was."""

    def check(screen, *resets):
        before = tab.picture()
        for count, reset in enumerate(resets, 1):
            reset()
            if tab.picture() != before:
                yield f"{screen}, reset {count}"

    yield from check("behind the menu", tab.reset_graphics)

    # Boarding adds the passenger's canvas, which is then too new to be told of the reset.
    tab.click("nav button")
    at_the_start = tab.picture()
    tab.click("[aria-label=Pause]")
    tab.click("dialog button:last-child")
    tab.reset_graphics(meanwhile=lambda: tab.click("nav button"))
    if tab.picture() != at_the_start:
        yield "boarding during a reset"

    tab.run("play(() => parseInt(text('.load')) >= 10)")
    tab.click("[aria-label=Pause]")
    yield from check(
        "paused in the first storm",
        tab.reset_graphics, tab.reset_graphics, tab.reset_graphics_while_away,
    )

    tab.click("dialog button")
    yield from check("racing", tab.reset_graphics)

    tab.run("play(() => text('.verdict'))")
    yield from check("behind the results", tab.reset_graphics)


class Site(http.server.SimpleHTTPRequestHandler):
    def log_message(self, *_):
        pass


def main():
    chromium = os.environ.get("CHROME") or os.environ.get("CHROME_PATH") or shutil.which("chromium")
    assert chromium, "Put chromium on PATH, or name it in CHROME_PATH."
    handler = functools.partial(Site, directory=os.environ["SITE"])
    server = http.server.ThreadingHTTPServer(("127.0.0.1", 0), handler)
    threading.Thread(target=server.serve_forever, daemon=True).start()

    flags = ACCELERATED if "--accelerated" in sys.argv else []
    with open_game(chromium, flags, f"http://127.0.0.1:{server.server_port}/") as tab:
        found = list(faults(tab))

    if found:
        sys.exit("The picture didn't come back:\n" + "\n".join(found))


main()
