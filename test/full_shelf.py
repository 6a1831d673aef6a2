#!/usr/bin/env python3
"""Plays a season in a Chromium whose storage really is full, of thousands of other seasons."""
import time

import chromium

# Each is as long as a finished season's diary, and older than the one that's played.
FILL = """(() => {
  const steps = Array(35).fill({crank: {turbine: 0, side: "left"}});
  let number = 100;
  try {
    for (;; number++) localStorage[`season/${number}`] = JSON.stringify({number, steps, turn: 0});
  } catch {}
  try {
    for (let padding = "";; padding += "x") localStorage.x = padding;
  } catch {}
  return number - 100;
})()"""


def time_click(tab, label):
    start = time.monotonic()
    tab.click(f"button[aria-label='{label}']")
    print(f"{label}: {time.monotonic() - start:.2f} s")


def expect_shown(tab, *texts):
    shown = tab.text_of("html")
    assert all(text in shown for text in texts), shown


def check(tab):
    tab.resize(1280, 720)
    tab.visit("farm=season-12")
    time_click(tab, "Hint")
    assert tab.read(FILL) > 3000

    for label in ["Crank A left", "Undo"]:
        time_click(tab, label)
    expect_shown(tab, "3 spares", "Your changes couldn't be saved on this device.")
    time_click(tab, "Farms")
    expect_shown(tab, "Continue season 12")

    # What had been stored is still there.
    tab.load("Page.reload")
    expect_shown(tab, "4 spares")


chromium.run(chromium.Tab, check)
