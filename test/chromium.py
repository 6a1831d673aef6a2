"""Drives Chromium for the scripts beside this file."""
import contextlib, functools, http.server, json, os, shutil, subprocess, sys
import tempfile, threading, time

BOXES = "selector => [...document.querySelectorAll(selector)].map(it => it.getBoundingClientRect().toJSON())"


class Files(http.server.SimpleHTTPRequestHandler):
    def log_message(self, *_):
        pass


class Tab:
    """A tab that's driven by the DevTools protocol, which Chromium speaks on descriptors 3 and 4."""

    def __init__(self, browser, address):
        self.browser, self.address, self.session, self.calls = browser, address, {}, 0
        target = self.call("Target.createTarget", url="about:blank")
        self.session = self.call("Target.attachToTarget", flatten=True, **target)
        self.call("Page.enable")
        self.call("Emulation.setFocusEmulationEnabled", enabled=True)
        self.call("Emulation.setTouchEmulationEnabled", enabled=True)

    def call(self, method, **params):
        self.calls += 1
        request = {"id": self.calls, "method": method, "params": params, **self.session}
        self.browser.stdin.write(json.dumps(request).encode() + b"\0")
        self.browser.stdin.flush()
        while True:
            reply = self.next_message()
            if reply.get("id") == self.calls:
                assert "error" not in reply, reply
                return reply["result"]

    def navigate(self, method, **params):
        """Makes a call that leaves the page, and returns how the next one was arrived at."""
        self.arrival = None
        self.call(method, **params)
        while not self.arrival:
            self.next_message()
        self.wait_for("document.readyState == 'complete'")
        return self.arrival

    def load(self, method, **params):
        self.navigate(method, **params)
        self.wait_for("document.querySelector('dd') != null")

    def visit(self, query):
        self.load("Page.navigate", url=f"{self.address}/?{query}")

    def next_message(self):
        message = json.loads(b"".join(iter(self.next_byte, b"\0")))
        if message.get("method") == "Page.frameNavigated":
            self.arrival = message["params"]["type"]
        return message

    def next_byte(self):
        return self.browser.stdout.read(1) or sys.exit("Chromium has gone")

    def read(self, code):
        """Waits for two frames, so that the page has drawn whatever has happened to it."""
        drawn = "new Promise(done => requestAnimationFrame(() => requestAnimationFrame(done)))"
        reply = self.call(
            "Runtime.evaluate",
            expression=f"{drawn}.then(() => {code})",
            awaitPromise=True,
            returnByValue=True,
        )
        assert "exceptionDetails" not in reply, reply
        return reply["result"].get("value")

    def wait_for(self, code):
        deadline = time.monotonic() + 60
        while not self.read(code):
            assert time.monotonic() < deadline, f"this never came true: {code}"

    def resize(self, width, height):
        self.call(
            "Emulation.setDeviceMetricsOverride",
            width=width, height=height, deviceScaleFactor=1, mobile=False,
        )

    def boxes(self, selector):
        """Where each match that shows is."""
        return [box for box in self.read(f"({BOXES})({json.dumps(selector)})") if box["width"] > 0]

    def middle_of(self, selector):
        [box] = self.boxes(selector)
        return {"x": box["x"] + box["width"] / 2, "y": box["y"] + box["height"] / 2}

    def text_of(self, selector):
        return self.read(f"document.querySelector({json.dumps(selector)}).innerText")

    def moves(self):
        return int(self.text_of(".panel dl > :nth-child(2) dd"))

    @contextlib.contextmanager
    def until_clicked(self):
        """Waits for the page to get a click, since a tap's comes a little after it has ended."""
        self.read("{ window.clicked = false; onclick = () => { window.clicked = true } }")
        yield
        self.wait_for("window.clicked")

    def hover(self, point, kind="mouse"):
        self.call("Input.dispatchMouseEvent", type="mouseMoved", pointerType=kind, **point)

    def press(self, point, kind="mouse", slip=0):
        """Presses a mouse or a pen there, and lets go `slip` pixels lower down."""
        send = functools.partial(
            self.call, "Input.dispatchMouseEvent", pointerType=kind, button="left", **point
        )
        with self.until_clicked():
            send(type="mousePressed", clickCount=1, force=0.5)
            if slip:
                send(type="mouseMoved", buttons=1, force=0.5, y=point["y"] + slip)
            send(type="mouseReleased", clickCount=1, y=point["y"] + slip)

    def tap(self, point, radius=1):
        finger = {**point, "radiusX": radius, "radiusY": radius}
        with self.until_clicked():
            self.call("Input.dispatchTouchEvent", type="touchStart", touchPoints=[finger])
            self.call("Input.dispatchTouchEvent", type="touchEnd", touchPoints=[])

    def click(self, selector):
        point = self.middle_of(selector)
        self.hover(point)
        self.press(point)

    def crank(self, crank):
        """Makes a crank such as "0-left", and doesn't wait for its cascade."""
        moves = self.moves()
        self.click(f"#crank-{crank}")
        assert self.moves() == moves + 1, f"{crank} wasn't cranked"


def run(make_tab, check):
    """Serves the built site, and calls `check` with a new tab."""
    chromium = os.environ.get("CHROME_PATH") or shutil.which("chromium") or sys.exit("no Chromium")
    files = functools.partial(Files, directory=os.environ["SITE"])
    server = http.server.ThreadingHTTPServer(("127.0.0.1", 0), files)
    threading.Thread(target=server.serve_forever, daemon=True).start()
    with tempfile.TemporaryDirectory(ignore_cleanup_errors=True) as profile:
        # Chromium's sandbox won't start for root. It's only shown this project's page.
        flags = ["--no-sandbox"] if os.getuid() == 0 else []
        flags += ["--headless", "--remote-debugging-pipe", f"--user-data-dir={profile}"]
        command = ["sh", "-c", 'exec "$@" 3<&0 4>&1 >/dev/null 2>&1', "sh", chromium, *flags]

        # Chromium quits when its pipe is closed.
        with subprocess.Popen(command, stdin=subprocess.PIPE, stdout=subprocess.PIPE) as browser:
            check(make_tab(browser, f"http://127.0.0.1:{server.server_port}"))
