"""Drives the built page in Chromium, in real time, for the scripts beside this file.

They try what a page test can't, such as leaving a window that stays on the screen, or keeping a zoom.
"""
import contextlib
import functools
import http.server
import json
import os
import shutil
import subprocess
import tempfile
import threading
import time


class Tab:
    def __init__(self, browser):
        self.browser, self.unread, self.last_id, self.session = browser, b"", 0, None
        target = self.send("Target.createTarget", url="about:blank")["targetId"]
        self.session = self.send("Target.attachToTarget", targetId=target, flatten=True)["sessionId"]

    def send(self, method, **params):
        self.last_id += 1
        request = {"id": self.last_id, "method": method, "params": params}
        if self.session:
            request["sessionId"] = self.session
        self.browser.stdin.write(json.dumps(request).encode() + b"\0")
        self.browser.stdin.flush()
        while True:
            while b"\0" not in self.unread:
                more = self.browser.stdout.read1()
                assert more, "Chromium has stopped"
                self.unread += more
            message, self.unread = self.unread.split(b"\0", 1)
            reply = json.loads(message)
            if reply.get("id") == self.last_id:
                assert "error" not in reply, reply
                return reply["result"]

    def run(self, script):
        reply = self.send("Runtime.evaluate", expression=script, returnByValue=True, awaitPromise=True)
        assert "exceptionDetails" not in reply, reply
        return reply["result"].get("value")

    def settle(self):
        """Waits until the browser has drawn what the last step did."""
        self.run("new Promise(done => requestAnimationFrame(() => requestAnimationFrame(done)))")

    def wait_for(self, selector):
        deadline = time.monotonic() + 60
        while not self.has(selector):
            assert time.monotonic() < deadline, f"{selector} never appeared"
            time.sleep(0.05)

    def reload(self):
        self.run("document.body.replaceChildren()")
        self.send("Page.reload")
        self.wait_for(".title-card")

    def zoom(self):
        return self.run("visualViewport.scale")

    def has(self, selector):
        return self.run(f"document.querySelector({selector!r}) !== null")

    def text(self, selector):
        return self.run(f"[...document.querySelectorAll({selector!r})].map(e => e.textContent).join(' | ')")

    def point(self, x, y):
        self.send("Input.dispatchMouseEvent", type="mouseMoved", x=x, y=y)
        self.settle()

    def touch(self, kind, *points):
        """Each point is where one of the fingers now is, in pixels of the screen."""
        zoom = self.zoom()
        fingers = [{"id": number, "x": x / zoom, "y": y / zoom} for number, (x, y) in enumerate(points)]
        self.send("Input.dispatchTouchEvent", type=kind, touchPoints=fingers)

    def press(self, key):
        self.send("Input.dispatchKeyEvent", type="keyDown", key=key, text="\r" if key == "Enter" else "")
        self.send("Input.dispatchKeyEvent", type="keyUp", key=key)
        self.settle()


def expect(found, wanted):
    assert found == wanted, f"found {found!r}, but wanted {wanted!r}"


class QuietHandler(http.server.SimpleHTTPRequestHandler):
    def log_message(self, *_):
        pass


@contextlib.contextmanager
def open_page(width, height, is_phone=False):
    handler = functools.partial(QuietHandler, directory=os.environ["SITE"])
    server = http.server.ThreadingHTTPServer(("127.0.0.1", 0), handler)
    threading.Thread(target=server.serve_forever, daemon=True).start()
    program = os.environ.get("CHROME_PATH") or shutil.which("chromium")
    with tempfile.TemporaryDirectory(ignore_cleanup_errors=True) as profile:
        flags = ["--headless", "--remote-debugging-pipe", f"--user-data-dir={profile}"]
        if os.geteuid() == 0:
            flags.append("--no-sandbox")

        # Chromium reads its commands from descriptor 3, and answers on 4.
        browser = subprocess.Popen(
            ["sh", "-c", 'exec "$@" 3<&0 4>&1 >/dev/null 2>&1', "sh", program, *flags],
            stdin=subprocess.PIPE,
            stdout=subprocess.PIPE,
        )
        try:
            tab = Tab(browser)
            tab.send("Emulation.setDeviceMetricsOverride", width=width, height=height, deviceScaleFactor=1, mobile=is_phone)
            tab.send("Emulation.setTouchEmulationEnabled", enabled=is_phone, maxTouchPoints=5)
            tab.send("Page.navigate", url=f"http://127.0.0.1:{server.server_port}/")
            tab.wait_for(".title-card")
            yield tab
        finally:
            browser.terminate()
            browser.wait()
            server.shutdown()
