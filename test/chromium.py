"""Drives the built site in Chromium, for what a page test can't do: windows that really run at the
same time, and forced colors. It speaks the DevTools protocol over a pipe."""
import contextlib
import functools
import http.server
import json
import os
import shutil
import subprocess
import tempfile
import threading
import time


class Window:
    def __init__(self, browser):
        self.browser = browser
        target = browser.send("Target.createTarget", url="about:blank", newWindow=True)
        self.target = target["targetId"]
        attached = browser.send("Target.attachToTarget", targetId=self.target, flatten=True)
        self.session = attached["sessionId"]
        self.send("Emulation.setDeviceMetricsOverride",
                  width=1366, height=768, deviceScaleFactor=1, mobile=False)

    def send(self, method, **params):
        return self.browser.send(method, self.session, **params)

    def set_media(self, features):
        listed = [{"name": name, "value": value} for name, value in features.items()]
        self.send("Emulation.setEmulatedMedia", features=listed)

    def run(self, script):
        """Returns the value of some JavaScript, once that has settled."""
        reply = self.send("Runtime.evaluate",
                          expression=script, awaitPromise=True, returnByValue=True)
        assert "exceptionDetails" not in reply, reply["exceptionDetails"]
        return reply["result"].get("value")

    def load(self):
        self.run("window.isStale = true")
        self.send("Page.navigate", url=self.browser.address)
        expect_soon(lambda: self.run("!window.isStale && !!document.querySelector('#poles')"), True)

    def click(self, label):
        self.run(f"{button(label)}.click()")

    def texts(self, selector):
        return self.run(f"[...document.querySelectorAll({json.dumps(selector)})]"
                        ".map(each => each.textContent.trim())")

    def picture(self):
        """The window, as a PNG in base64."""
        return self.send("Page.captureScreenshot")["data"]

    def close(self):
        self.browser.send("Target.closeTarget", targetId=self.target)


class Browser:
    def __init__(self, address, commands, replies):
        self.address, self.commands, self.replies = address, commands, replies
        self.last_id, self.unread = 0, b""

    def send(self, method, session=None, **params):
        self.last_id += 1
        command = {"id": self.last_id, "method": method, "params": params}
        if session:
            command["sessionId"] = session
        self.commands.write(json.dumps(command).encode() + b"\0")
        self.commands.flush()
        while True:
            while b"\0" not in self.unread:
                more = self.replies.read1()
                assert more, "Chromium has gone"
                self.unread += more
            text, self.unread = self.unread.split(b"\0", 1)
            reply = json.loads(text)
            if reply.get("id") == self.last_id:
                assert "error" not in reply, (method, reply["error"])
                return reply["result"]


def button(label):
    """JavaScript that finds a button."""
    return ("[...document.querySelectorAll('button')]"
            f".find(each => (each.ariaLabel ?? each.textContent.trim()) == {json.dumps(label)})")


def expect_soon(read, expected, seconds=60):
    deadline = time.monotonic() + seconds
    while (seen := read()) != expected:
        assert time.monotonic() < deadline, f"expected {expected}, but saw {seen}"
        time.sleep(0.05)


class QuietHandler(http.server.SimpleHTTPRequestHandler):
    def log_message(self, *_):
        pass


@contextlib.contextmanager
def open_browser(is_secure=True):
    """Serves SITE on the loopback address, and starts a browser with nothing saved. If it isn't to
    be secure, the site has a made-up name, and is treated as any other on plain http."""
    handler = functools.partial(QuietHandler, directory=os.environ["SITE"])
    server = http.server.ThreadingHTTPServer(("127.0.0.1", 0), handler)
    threading.Thread(target=server.serve_forever, daemon=True).start()
    program = os.environ.get("CHROME_PATH") or os.environ.get("CHROME") or shutil.which("chromium")
    with tempfile.TemporaryDirectory(ignore_cleanup_errors=True) as profile:
        # Chromium reads commands from descriptor 3, and replies on 4.
        process = subprocess.Popen(
            ["sh", "-c", 'exec "$@" 3<&0 4>&1 >/dev/null 2>&1', "sh", program, "--headless",
             "--no-sandbox", "--remote-debugging-pipe", f"--user-data-dir={profile}",
             "--host-resolver-rules=MAP *.test 127.0.0.1"],
            stdin=subprocess.PIPE, stdout=subprocess.PIPE)
        host = "127.0.0.1" if is_secure else "woodpeckers.test"
        try:
            yield Browser(f"http://{host}:{server.server_port}/", process.stdin, process.stdout)
        finally:
            # It quits when the pipe is closed.
            process.stdin.close()
            process.wait()
            server.shutdown()
