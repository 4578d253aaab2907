"""Opens the built site in Chromium, for the events that a page test has no step for."""
import contextlib
import functools
import http.server
import json
import os
import shutil
import subprocess
import tempfile
import threading
import time

NAMES = ["chrome-headless-shell", "chromium", "chromium-browser", "google-chrome"]
KEY_CODES = {"Enter": 13, "l": 76, "n": 78, "+": 107, "-": 109}

# Every run gets the same customers, with the same wishes.
FIX_RANDOM = """
  let seed = 1
  Math.random = () => (seed = seed * 48271 % 2147483647) / 2147483647
  crypto.getRandomValues = array => {
    const bytes = new Uint8Array(array.buffer, array.byteOffset, array.byteLength)
    bytes.forEach((_, i) => { bytes[i] = Math.random() * 256 })
    return array
  };
"""


class QuietHandler(http.server.SimpleHTTPRequestHandler):
    def log_message(self, *_):
        pass


class Tab:
    """Speaks the DevTools protocol, whose messages are JSON and end with a zero byte."""

    def __init__(self, browser):
        self.browser, self.unread, self.count, self.session = browser, b"", 0, {}
        target = self.call("Target.createTarget", url="about:blank")["targetId"]
        self.session = self.call("Target.attachToTarget", targetId=target, flatten=True)

    def call(self, method, **params):
        self.count += 1
        message = {"id": self.count, "method": method, "params": params, **self.session}
        self.browser.stdin.write(json.dumps(message).encode() + b"\0")
        self.browser.stdin.flush()
        while True:
            while b"\0" not in self.unread:
                more = self.browser.stdout.read1()
                assert more, "Chromium has ended"
                self.unread += more
            text, self.unread = self.unread.split(b"\0", 1)
            reply = json.loads(text)
            if reply.get("id") == self.count:
                assert "result" in reply, reply
                return reply["result"]

    def value_of(self, script):
        reply = self.call("Runtime.evaluate", expression=script, returnByValue=True, awaitPromise=True)
        assert "exceptionDetails" not in reply, reply
        return reply["result"].get("value")

    def wait_for(self, script):
        deadline = time.monotonic() + 60
        while not self.value_of(script):
            assert time.monotonic() < deadline, f"this never came true: {script}"
            time.sleep(0.1)

    def press(self, key):
        for kind in ["keyDown", "keyUp"]:
            self.call("Input.dispatchKeyEvent", type=kind, key=key, windowsVirtualKeyCode=KEY_CODES[key])

    def pass_frames(self):
        """Three frames are enough, since the tab asks for reduced motion."""
        for _ in range(3):
            self.value_of("new Promise(requestAnimationFrame)")

    def wait_for_wall(self):
        """The wall gets its width as it's first painted. A page that's being left says `isStale`."""
        self.wait_for("!window.isStale && document.activeElement?.id == 'wall' && wall.hasAttribute('width')")
        self.pass_frames()


@contextlib.contextmanager
def open_shop(first_script=""):
    """`first_script` runs before the page's own."""
    handler = functools.partial(QuietHandler, directory=os.environ["SITE"])
    server = http.server.ThreadingHTTPServer(("127.0.0.1", 0), handler)
    threading.Thread(target=server.serve_forever, daemon=True).start()
    names = [os.environ.get("CHROME"), os.environ.get("CHROME_PATH"), *NAMES]
    program = next(name for name in names if name and shutil.which(name))
    with tempfile.TemporaryDirectory(ignore_cleanup_errors=True) as profile:
        # Chromium takes its messages on descriptors 3 and 4, and ends when they're closed. Its own
        # sandbox can't start under every user, and it only opens this site.
        browser = subprocess.Popen(
            ["sh", "-c", 'exec "$@" 3<&0 4>&1 >/dev/null 2>&1', "sh", program, "--headless",
             "--no-sandbox", "--remote-debugging-pipe", f"--user-data-dir={profile}"],
            stdin=subprocess.PIPE, stdout=subprocess.PIPE)
        try:
            tab = Tab(browser)
            tab.call("Page.enable")
            tab.call("Page.addScriptToEvaluateOnNewDocument", source=FIX_RANDOM + first_script)
            tab.call("Emulation.setDeviceMetricsOverride",
                     width=1280, height=800, deviceScaleFactor=1, mobile=False)
            tab.call("Emulation.setEmulatedMedia",
                     features=[{"name": "prefers-reduced-motion", "value": "reduce"}])
            tab.call("Page.navigate", url=f"http://127.0.0.1:{server.server_port}/")
            tab.wait_for_wall()
            yield tab
        finally:
            browser.terminate()
            browser.wait()
            server.shutdown()
