"""Drives Chromium for the scripts beside this file."""
import functools, http.server, json, os, shutil, subprocess, sys, tempfile, threading, time


class Files(http.server.SimpleHTTPRequestHandler):
    def log_message(self, *_):
        pass


class Tab:
    """A tab that's driven by the DevTools protocol, which Chromium speaks on descriptors 3 and 4."""

    def __init__(self, browser, address):
        self.browser, self.address, self.session, self.calls = browser, address, {}, 0
        target = self.call("Target.createTarget", url="about:blank")
        self.session = self.call("Target.attachToTarget", flatten=True, **target)
        self.call("Page.enable")
        self.call("Emulation.setFocusEmulationEnabled", enabled=True)
        self.call("Emulation.setTouchEmulationEnabled", enabled=True)

    def call(self, method, **params):
        self.calls += 1
        request = {"id": self.calls, "method": method, "params": params, **self.session}
        self.browser.stdin.write(json.dumps(request).encode() + b"\0")
        self.browser.stdin.flush()
        while True:
            reply = self.next_message()
            if reply.get("id") == self.calls:
                assert "error" not in reply, reply
                return reply["result"]

    def navigate(self, method, **params):
        """Makes a call that leaves the page, and returns how the next one was arrived at."""
        self.arrival = None
        self.call(method, **params)
        while not self.arrival:
            self.next_message()
        self.wait_for("document.readyState == 'complete'")
        return self.arrival

    def load(self, method, **params):
        self.navigate(method, **params)
        self.wait_for("document.querySelector('dd') != null")

    def visit(self, query):
        self.load("Page.navigate", url=f"{self.address}/?{query}")

    def next_message(self):
        message = json.loads(b"".join(iter(self.next_byte, b"\0")))
        if message.get("method") == "Page.frameNavigated":
            self.arrival = message["params"]["type"]
        return message

    def next_byte(self):
        return self.browser.stdout.read(1) or sys.exit("Chromium has gone")

    def read(self, code):
        """Waits for two frames, so that the page has drawn whatever has happened to it."""
        drawn = "new Promise(done => requestAnimationFrame(() => requestAnimationFrame(done)))"
        reply = self.call(
            "Runtime.evaluate",
            expression=f"{drawn}.then(() => {code})",
            awaitPromise=True,
            returnByValue=True,
        )
        assert "exceptionDetails" not in reply, reply
        return reply["result"].get("value")

    def wait_for(self, code):
        deadline = time.monotonic() + 60
        while not self.read(code):
            assert time.monotonic() < deadline, f"this never came true: {code}"


def run(make_tab, check):
    """Serves the built site, and calls `check` with a new tab."""
    chromium = os.environ.get("CHROME_PATH") or shutil.which("chromium") or sys.exit("no Chromium")
    files = functools.partial(Files, directory=os.environ["SITE"])
    server = http.server.ThreadingHTTPServer(("127.0.0.1", 0), files)
    threading.Thread(target=server.serve_forever, daemon=True).start()
    with tempfile.TemporaryDirectory(ignore_cleanup_errors=True) as profile:
        # Chromium's sandbox won't start for root. It's only shown this project's page.
        flags = ["--no-sandbox"] if os.getuid() == 0 else []
        flags += ["--headless", "--remote-debugging-pipe", f"--user-data-dir={profile}"]
        command = ["sh", "-c", 'exec "$@" 3<&0 4>&1 >/dev/null 2>&1', "sh", chromium, *flags]

        # Chromium quits when its pipe is closed.
        with subprocess.Popen(command, stdin=subprocess.PIPE, stdout=subprocess.PIPE) as browser:
            check(make_tab(browser, f"http://127.0.0.1:{server.server_port}"))
