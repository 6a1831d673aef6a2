#!/usr/bin/env python3
"""Cranks a turbine in Chromium with each kind of pointer. A page test has no way to hold a pen."""
import sys

import chromium

# Chromium's own input has no pen that only touches. A browser sends the same events for one as for
# a finger, so this has a finger's events say that they're a pen's.
FINGER_AS_PEN = "Object.defineProperty(PointerEvent.prototype, 'pointerType', { get: () => 'pen' })"

PREVIEW = "Crank B left: B, E, H and I will turn."


class Tab(chromium.Tab):
    def open(self):
        """Opens the fourth farm afresh, and returns where the button for B's left crank is."""
        # The tab would keep the last pointer's game, if it didn't go by way of another farm.
        self.visit("farm=1")
        self.visit("farm=4")
        self.wait_for("document.getElementById('crank-1-left')?.getBoundingClientRect().width > 10")
        return self.middle_of("#crank-1-left")

    def shown(self):
        """The moves that have been made, and whether B's left crank is being previewed."""
        return self.moves(), self.text_of(".report").startswith(PREVIEW)


class Tip:
    """A pointer that the browser knows of only while it touches the screen."""

    def __init__(self, kind):
        self.kind = kind

    def press(self, tab, point):
        if self.kind == "pen":
            tab.read(f"void {FINGER_AS_PEN}")
        tab.tap(point)


class Cursor:
    """A pointer that stays over the button after a press, in which it may slip a little."""

    def __init__(self, kind, slip=0):
        self.kind, self.slip = kind, slip

    def hover(self, tab, point):
        tab.hover(point, self.kind)

    def press(self, tab, point):
        tab.press(point, self.kind, self.slip)


# Each has a name, the pointer that hovers first if any does, and the one that presses.
HANDS = [
    ("a mouse", Cursor("mouse"), Cursor("mouse")),
    ("a mouse that slips", Cursor("mouse"), Cursor("mouse", slip=2)),
    ("a finger", None, Tip("touch")),
    ("a pen on a drawing tablet", Cursor("pen"), Cursor("pen")),
    ("a pen that hovers over a screen", Cursor("pen"), Tip("pen")),
    ("a pen that can't hover", None, Tip("pen")),
    ("a pen that lands at once, and slips", None, Cursor("pen", slip=2)),
]


def fault(tab, hovering, pressing):
    """Whatever the pointer, hovering or else a first press previews, and the next press cranks."""
    point = tab.open()
    if hovering:
        hovering.hover(tab, point)
    else:
        pressing.press(tab, point)
    if tab.shown() != (0, True):
        return "didn't get a preview before its crank"
    pressing.press(tab, point)
    if tab.shown()[0] != 1:
        return "didn't make the crank that it was previewing"


def check(tab):
    faults = [f"{name} {found}" for name, *hand in HANDS if (found := fault(tab, *hand))]
    if faults:
        sys.exit("\n".join(faults))


chromium.run(Tab, check)
