"""Opens the built site in Chromium, for the scripts beside this file.

A page test can measure an element, but can't ask how it's styled. These scripts can.
"""
import contextlib
import functools
import http.server
import json
import os
import shutil
import subprocess
import tempfile
import threading
import time
import unittest


class Tab:
    """A tab that's driven through Chromium's DevTools protocol."""

    def __init__(self, browser, address):
        self.browser, self.address, self.last_id, self.session = browser, address, 0, {}
        target = self.call("Target.createTarget", url="about:blank")
        self.session = self.call("Target.attachToTarget", **target, flatten=True)

    def call(self, method, **params):
        self.last_id += 1
        request = {"id": self.last_id, "method": method, "params": params, **self.session}
        self.browser.stdin.write(json.dumps(request).encode() + b"\0")
        self.browser.stdin.flush()
        while (reply := self.receive()).get("id") != self.last_id:
            pass
        assert "error" not in reply, reply
        return reply["result"]

    def receive(self):
        message = bytearray()
        while (byte := self.browser.stdout.read(1)) != b"\0":
            assert byte, "Chromium has stopped"
            message += byte
        return json.loads(message)

    def run(self, function, *arguments):
        """Calls a JavaScript function in the page, and returns its result."""
        expression = f"({function})(...{json.dumps(arguments)})"
        reply = self.call(
            "Runtime.evaluate", expression=expression, awaitPromise=True, returnByValue=True
        )
        assert "exceptionDetails" not in reply, (arguments, reply["result"])
        return reply["result"].get("value")

    def open_afresh(self):
        self.call("Page.navigate", url="about:blank")
        self.call("Storage.clearDataForOrigin", origin=self.address, storageTypes="all")
        self.open()

    def open(self):
        self.call("Page.navigate", url=self.address)
        deadline = time.monotonic() + 60
        while not self.texts("main"):
            assert time.monotonic() < deadline, "the page didn't appear"
            time.sleep(0.02)
        self.wait_until_drawn()

    def wait_until_drawn(self):
        self.run("async () => { for (const _ of [1, 2]) await new Promise(requestAnimationFrame) }")

    def resize(self, width, height=900):
        size = {"width": width, "height": height, "deviceScaleFactor": 1, "mobile": False}
        self.call("Emulation.setDeviceMetricsOverride", **size)
        self.wait_until_drawn()

    def texts(self, selector):
        return self.run(
            "selector => [...document.querySelectorAll(selector)].map(it => it.textContent)",
            selector,
        )

    def hover(self, selector, text=""):
        """Moves the pointer to the first match that has this text in it."""
        self.pointer = self.run(
            """(selector, text) => {
              const matches = [...document.querySelectorAll(selector)]
              const target = matches.find(it => it.textContent.includes(text))
              target.scrollIntoView({ block: "center", behavior: "instant" })
              const box = target.getBoundingClientRect()
              return { x: box.x + box.width / 2, y: box.y + box.height / 2 }
            }""",
            selector,
            text,
        )
        self.mouse("mouseMoved", button="none")

    def click(self, selector, text=""):
        self.hover(selector, text)
        self.mouse("mousePressed")
        self.mouse("mouseReleased")

    def mouse(self, event, button="left"):
        self.call(
            "Input.dispatchMouseEvent", type=event, button=button, clickCount=1, **self.pointer
        )
        self.wait_until_drawn()

    def enter(self, label, text):
        """Fills in a field, or picks a select's option."""
        self.run(
            """(label, text) => {
              const field = document.querySelector(`[aria-label="${label}"]`)
              const options = field.options && [...field.options]
              field.value = options ? options.find(it => it.text == text).value : text
              for (const name of ["input", "change"]) {
                field.dispatchEvent(new Event(name, { bubbles: true }))
              }
            }""",
            label,
            text,
        )
        self.wait_until_drawn()


class QuietHandler(http.server.SimpleHTTPRequestHandler):
    def log_message(self, *_):
        pass


def start_chromium(profile):
    program = os.environ.get("CHROME_PATH") or shutil.which("chromium")
    assert program, "Chromium has to be on the PATH, or named by CHROME_PATH"
    flags = ["--headless", "--window-size=1280,900", "--disable-background-networking"]
    if os.geteuid() == 0:
        flags.append("--no-sandbox")  # Root can't have Chromium's own sandbox.

    # Chromium reads descriptor 3 and writes to 4, and it stops when 3 is closed.
    shell = 'exec "$@" --remote-debugging-pipe 3<&0 4>&1 </dev/null >/dev/null 2>&1'
    command = ["sh", "-c", shell, "sh", program, f"--user-data-dir={profile}", *flags]
    return subprocess.Popen(command, stdin=subprocess.PIPE, stdout=subprocess.PIPE)


def serve_site():
    """Serves the built site until the script ends, and returns its address."""
    handler = functools.partial(QuietHandler, directory=os.environ["SITE"])
    server = http.server.ThreadingHTTPServer(("127.0.0.1", 0), handler)
    threading.Thread(target=server.serve_forever, daemon=True).start()
    return f"http://127.0.0.1:{server.server_port}"


class PageTest(unittest.TestCase):
    """Its tests share one tab, which is `self.tab`."""

    @classmethod
    def setUpClass(cls):
        opened = contextlib.ExitStack()
        cls.addClassCleanup(opened.close)
        profile = opened.enter_context(tempfile.TemporaryDirectory(ignore_cleanup_errors=True))
        cls.tab = Tab(opened.enter_context(start_chromium(profile)), serve_site())
