"""Opens the built site in Chromium, in real time, for what Stet's page tests can't do."""
import base64, contextlib, functools, http.server, json, os, shutil, subprocess, sys, tempfile
import threading, time, zlib

PATIENCE_SECONDS = 120


def skip(reason):
    with open(os.environ["SKIP_FILE"], "w") as file:
        file.write(reason)
    sys.exit(0)


class Tab:
    """Speaks the DevTools protocol, in which each message is JSON and then a zero byte."""

    def __init__(self, browser, address):
        self.browser, self.address = browser, address
        self.unread, self.calls, self.session = b"", 0, {}
        target = self.call("Target.createTarget", url="about:blank")
        self.session = self.call("Target.attachToTarget", flatten=True, **target)
        self.call("Page.enable")

        # The game pauses when it loses the focus.
        self.call("Emulation.setFocusEmulationEnabled", enabled=True)

    def call(self, method, **params):
        self.calls += 1
        request = {"id": self.calls, "method": method, "params": params, **self.session}
        self.browser.stdin.write(json.dumps(request).encode() + b"\0")
        self.browser.stdin.flush()
        while True:
            while b"\0" not in self.unread:
                more = self.browser.stdout.read1()
                assert more, "Chromium has quit"
                self.unread += more
            message, self.unread = self.unread.split(b"\0", 1)
            reply = json.loads(message)
            if reply.get("id") == self.calls:
                assert "result" in reply, reply
                return reply["result"]

    def value(self, script):
        reply = self.call("Runtime.evaluate", expression=script, returnByValue=True, awaitPromise=True)
        assert "exceptionDetails" not in reply, reply
        return reply["result"].get("value")

    def text(self, selector):
        return self.value(f"document.querySelector({json.dumps(selector)})?.textContent")

    def shows(self, selector):
        return self.text(selector) is not None

    def key(self, kind, code, key):
        self.call("Input.dispatchKeyEvent", type=kind, code=code, key=key)
        self.value("new Promise(requestAnimationFrame).then(() => new Promise(requestAnimationFrame))")

    def press(self, code, key):
        self.key("keyDown", code, key)
        self.key("keyUp", code, key)

    def click(self, label):
        button = f"[...document.querySelectorAll('button')].find(it => it.textContent == '{label}')"
        wait_until(lambda: self.value(f"!!{button}"), f"{label} shows")
        self.value(f"{button}.click()")

    def open_link(self, name, pieces):
        """The bay has Learner Lane's start and door."""
        design = {"start": {"x": 8, "y": 24}, "door": 24, "pieces": pieces}
        text = json.dumps({"name": name, "design": design, "par": 7}).encode()
        sealed = base64.urlsafe_b64encode(zlib.crc32(text).to_bytes(4, "big") + text)
        self.call("Page.navigate", url=f"{self.address}#bay={sealed.decode().rstrip('=')}")
        wait_until(lambda: self.text(".bay[aria-pressed=true] strong") == name, "the bay is chosen")

    def start_driving(self):
        self.call("Page.navigate", url=self.address)
        wait_until(lambda: self.shows(".start"), "the menu shows")
        self.call("Runtime.evaluate", expression="document.querySelector('.start').click()", userGesture=True)
        wait_until(lambda: self.shows(".dashboard"), "the run begins")


def wait_until(condition, event):
    deadline = time.monotonic() + PATIENCE_SECONDS
    while not condition():
        assert time.monotonic() < deadline, f"gave up waiting until {event}"
        time.sleep(0.02)


class Site(http.server.SimpleHTTPRequestHandler):
    def log_message(self, *_):
        pass


@contextlib.contextmanager
def open_tab():
    names = [os.environ.get("CHROME_PATH", "chromium"), "chromium-browser", "google-chrome"]
    program = next(filter(None, map(shutil.which, names)), None) or skip("Chromium wasn't found")
    site = functools.partial(Site, directory=os.environ["SITE"])
    server = http.server.ThreadingHTTPServer(("127.0.0.1", 0), site)
    threading.Thread(target=server.serve_forever, daemon=True).start()
    with tempfile.TemporaryDirectory(ignore_cleanup_errors=True) as profile:
        # Chromium reads the protocol from file 3 and answers on file 4. It quits when 3 is closed.
        command = ["sh", "-c", 'exec "$@" 3<&0 4>&1 </dev/null >/dev/null 2>&1', "sh", program]
        flags = ["--headless", "--no-sandbox", "--remote-debugging-pipe", f"--user-data-dir={profile}"]
        with subprocess.Popen(command + flags, stdin=subprocess.PIPE, stdout=subprocess.PIPE) as browser:
            try:
                yield Tab(browser, f"http://127.0.0.1:{server.server_port}/")
            finally:
                browser.terminate()
