"""Drives the built page in Chromium, for what Stet's page tests can't set, such as forced colors."""
import functools
import http.server
import json
import os
import shutil
import subprocess
import tempfile
import threading
import time

A_STAR_FOR_EACH = {
    "pace": "untimed",
    "is_muted": True,
    "stars": {"goat": 1, "teapot": 1, "bell": 1, "moon": 1},
}

# The page's timers go off only while a test waits, and then one after another with no delay.
STEPPED_CLOCK = """{
  const timers = new Map()
  let now = 0, last_id = 0
  performance.now = () => now
  window.setTimeout = (call, delay = 0) => (timers.set(++last_id, [now + delay, call]), last_id)
  window.clearTimeout = id => timers.delete(id)
  window.runNextTimer = () => {
    for (const [id, [due, call]] of [...timers].sort((a, b) => a[1][0] - b[1][0]).slice(0, 1)) {
      timers.delete(id)
      now = due
      call()
    }
  }
}"""


class QuietHandler(http.server.SimpleHTTPRequestHandler):
    def log_message(self, *_):
        pass


class Tab:
    """A tab in a browser of its own. Use it in a `with`, which closes them both."""

    def __enter__(self):
        handler = functools.partial(QuietHandler, directory=os.environ["SITE"])
        self.server = http.server.ThreadingHTTPServer(("127.0.0.1", 0), handler)
        threading.Thread(target=self.server.serve_forever, daemon=True).start()

        self.profile = tempfile.mkdtemp()
        program = os.environ.get("CHROME_PATH") or shutil.which("chromium") or "google-chrome"
        flags = ["--headless", "--remote-debugging-pipe", f"--user-data-dir={self.profile}"]
        if os.environ.get("STET_NO_BROWSER_SANDBOX"):
            flags.append("--no-sandbox")

        # Chromium reads commands from descriptor 3, and answers on 4.
        self.browser = subprocess.Popen(
            ["sh", "-c", 'exec "$@" 3<&0 4>&1 </dev/null >/dev/null 2>&1', "sh", program, *flags],
            stdin=subprocess.PIPE,
            stdout=subprocess.PIPE,
        )
        self.unread, self.last_id, self.session = b"", 0, {}
        target = self.send("Target.createTarget", url="about:blank")
        self.session = self.send("Target.attachToTarget", flatten=True, **target)
        self.send("Page.enable")
        saved = json.dumps(json.dumps(A_STAR_FOR_EACH))
        for source in [STEPPED_CLOCK, f"localStorage['let-me-finish'] = {saved}"]:
            self.send("Page.addScriptToEvaluateOnNewDocument", source=source)
        return self

    def __exit__(self, *_):
        self.browser.stdin.close()
        self.browser.wait(30)
        self.server.shutdown()
        shutil.rmtree(self.profile, ignore_errors=True)

    def send(self, method, **params):
        self.last_id += 1
        command = {"id": self.last_id, "method": method, "params": params, **self.session}
        self.browser.stdin.write(json.dumps(command).encode() + b"\0")
        self.browser.stdin.flush()
        while True:
            while b"\0" not in self.unread:
                more = self.browser.stdout.read1()
                assert more, "Chromium has gone"
                self.unread += more
            message, self.unread = self.unread.split(b"\0", 1)
            reply = json.loads(message)
            if reply.get("id") == self.last_id:
                assert "error" not in reply, reply
                return reply["result"]

    def run(self, script):
        reply = self.send("Runtime.evaluate", expression=script, returnByValue=True, awaitPromise=True)
        assert "exceptionDetails" not in reply, reply
        return reply["result"].get("value")

    def count(self, selector):
        return self.run(f"document.querySelectorAll({json.dumps(selector)}).length")

    def text(self, selector):
        return self.run(f"document.querySelector({json.dumps(selector)}).textContent")

    def wait_for(self, selector):
        deadline = time.monotonic() + 60
        while not self.count(selector):
            assert time.monotonic() < deadline, f"{selector} never showed"
            self.run("window.runNextTimer?.()")

    def click(self, label):
        self.run(f"""[...document.querySelectorAll("button, [role=tab]")]
          .find(button => button.textContent.includes({json.dumps(label)})).click()""")

    def resize(self, width, height):
        self.send(
            "Emulation.setDeviceMetricsOverride",
            width=width, height=height, deviceScaleFactor=1, mobile=False,
        )

    def set_media(self, **features):
        pairs = [{"name": name.replace("_", "-"), "value": it} for name, it in features.items()]
        self.send("Emulation.setEmulatedMedia", features=pairs)

    def settle(self):
        """Skips to the end of each animation that has one."""
        self.run("""document.getAnimations()
          .filter(it => it.effect.getComputedTiming().endTime < Infinity).forEach(it => it.finish())""")

    def begin(self, title, is_appeal=False):
        self.send("Page.navigate", url=f"http://127.0.0.1:{self.server.server_port}/")
        self.wait_for(".playbill")
        self.click(title)
        self.click("Hear the appeal" if is_appeal else "Begin the hearing")
        self.wait_for(".court")

    def is_rival_speaking(self):
        return self.count(".rival .talking") == 1

    def cut_short(self):
        self.wait_for(".rival .talking")
        self.click("Interrupt!")

    def let_finish(self):
        self.wait_for(".rival .talking")
        while self.is_rival_speaking():
            self.click("Next word")

    def is_over_after_heron(self):
        """Gives the first answer if one is asked for, and waits for the next speech or the verdict."""
        if self.count(".choices"):
            self.wait_for("#prod:enabled")
            self.click("Prod")
        self.wait_for(".rival .talking, .verdict")
        return self.count(".verdict") == 1
