#!/usr/bin/env python3
"""Cranks a turbine in Chromium with each kind of pointer. A page test has no way to hold a pen."""
import functools, http.server, json, os, shutil, subprocess, sys, tempfile, threading, time

# Chromium's own input has no pen that only touches. A browser sends the same events for one as for
# a finger, so this has a finger's events say that they're a pen's.
FINGER_AS_PEN = "Object.defineProperty(PointerEvent.prototype, 'pointerType', { get: () => 'pen' })"

PREVIEW = "Crank B left: B, E, H and I will turn."


class Files(http.server.SimpleHTTPRequestHandler):
    def log_message(self, *_):
        pass


class Tab:
    """A tab that's driven by the DevTools protocol, which Chromium speaks on descriptors 3 and 4."""

    def __init__(self, browser, address):
        self.browser, self.address, self.session, self.calls = browser, address, {}, 0
        target = self.call("Target.createTarget", url="about:blank")
        self.session = self.call("Target.attachToTarget", flatten=True, **target)
        self.call("Emulation.setFocusEmulationEnabled", enabled=True)
        self.call("Emulation.setTouchEmulationEnabled", enabled=True)

    def call(self, method, **params):
        self.calls += 1
        request = {"id": self.calls, "method": method, "params": params, **self.session}
        self.browser.stdin.write(json.dumps(request).encode() + b"\0")
        self.browser.stdin.flush()
        while True:
            reply = json.loads(b"".join(iter(self.next_byte, b"\0")))
            if reply.get("id") == self.calls:
                assert "error" not in reply, reply
                return reply["result"]

    def next_byte(self):
        return self.browser.stdout.read(1) or sys.exit("Chromium has gone")

    def read(self, code):
        """Waits for two frames, so that the page has drawn whatever has happened to it."""
        drawn = "new Promise(done => requestAnimationFrame(() => requestAnimationFrame(done)))"
        reply = self.call(
            "Runtime.evaluate",
            expression=f"{drawn}.then(() => {code})",
            awaitPromise=True,
            returnByValue=True,
        )
        assert "exceptionDetails" not in reply, reply
        return reply["result"].get("value")

    def open(self):
        """Opens the fourth farm afresh, and returns where the button for B's left crank is."""
        self.call("Page.navigate", url=f"{self.address}/?farm=4")
        button = "document.getElementById('crank-1-left')?.getBoundingClientRect()"
        self.wait_for(f"{button}.width > 10")
        box = self.read(f"{button}.toJSON()")
        return {"x": box["x"] + box["width"] / 2, "y": box["y"] + box["height"] / 2}

    def shown(self):
        """The moves that have been made, and whether B's left crank is being previewed."""
        moves = self.read("document.querySelectorAll('dd')[1].innerText")
        report = self.read("document.querySelector('.report').innerText")
        return int(moves), report.startswith(PREVIEW)

    def wait_for(self, code):
        deadline = time.monotonic() + 60
        while not self.read(code):
            assert time.monotonic() < deadline, f"this never came true: {code}"

    def press(self, pointer, point):
        # A tap's click comes a little after the touch has ended.
        self.read("{ window.clicked = false; onclick = () => { window.clicked = true } }")
        pointer.press(self, point)
        self.wait_for("window.clicked")


class Tip:
    """A pointer that the browser knows of only while it touches the screen."""

    def __init__(self, kind):
        self.kind = kind

    def press(self, tab, point):
        if self.kind == "pen":
            tab.read(f"void {FINGER_AS_PEN}")
        tab.call("Input.dispatchTouchEvent", type="touchStart", touchPoints=[point])
        tab.call("Input.dispatchTouchEvent", type="touchEnd", touchPoints=[])


class Cursor:
    """A pointer that stays over the button after a press, in which it may slip a little."""

    def __init__(self, kind, slip=0):
        self.kind, self.slip = kind, slip

    def hover(self, tab, point):
        tab.call("Input.dispatchMouseEvent", type="mouseMoved", pointerType=self.kind, **point)

    def press(self, tab, point):
        send = functools.partial(
            tab.call, "Input.dispatchMouseEvent", pointerType=self.kind, button="left", **point
        )
        send(type="mousePressed", clickCount=1, force=0.5)
        if self.slip:
            send(type="mouseMoved", buttons=1, force=0.5, y=point["y"] + self.slip)
        send(type="mouseReleased", clickCount=1, y=point["y"] + self.slip)


# Each has a name, the pointer that hovers first if any does, and the one that presses.
HANDS = [
    ("a mouse", Cursor("mouse"), Cursor("mouse")),
    ("a mouse that slips", Cursor("mouse"), Cursor("mouse", slip=2)),
    ("a finger", None, Tip("touch")),
    ("a pen on a drawing tablet", Cursor("pen"), Cursor("pen")),
    ("a pen that hovers over a screen", Cursor("pen"), Tip("pen")),
    ("a pen that can't hover", None, Tip("pen")),
    ("a pen that lands at once, and slips", None, Cursor("pen", slip=2)),
]


def fault(tab, hovering, pressing):
    """Whatever the pointer, hovering or else a first press previews, and the next press cranks."""
    point = tab.open()
    if hovering:
        hovering.hover(tab, point)
    else:
        tab.press(pressing, point)
    if tab.shown() != (0, True):
        return "didn't get a preview before its crank"
    tab.press(pressing, point)
    if tab.shown()[0] != 1:
        return "didn't make the crank that it was previewing"


def check(tab):
    faults = [f"{name} {found}" for name, *hand in HANDS if (found := fault(tab, *hand))]
    if faults:
        sys.exit("\n".join(faults))


def main():
    chromium = os.environ.get("CHROME_PATH") or shutil.which("chromium") or sys.exit("no Chromium")
    files = functools.partial(Files, directory=os.environ["SITE"])
    server = http.server.ThreadingHTTPServer(("127.0.0.1", 0), files)
    threading.Thread(target=server.serve_forever, daemon=True).start()
    with tempfile.TemporaryDirectory(ignore_cleanup_errors=True) as profile:
        # Chromium's sandbox won't start for root. It's only shown this project's page.
        flags = ["--no-sandbox"] if os.getuid() == 0 else []
        flags += ["--headless", "--remote-debugging-pipe", f"--user-data-dir={profile}"]
        command = ["sh", "-c", 'exec "$@" 3<&0 4>&1 >/dev/null 2>&1', "sh", chromium, *flags]

        # Chromium quits when its pipe is closed.
        with subprocess.Popen(command, stdin=subprocess.PIPE, stdout=subprocess.PIPE) as browser:
            check(Tab(browser, f"http://127.0.0.1:{server.server_port}"))


main()
