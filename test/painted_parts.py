#!/usr/bin/env python3
"""Notes where the canvas paints each dial and letter, and checks what a press there picks."""
import json, pathlib, random, sys

import chromium

LISTED = json.loads(pathlib.Path("site/src/windows.json").read_text())
WINDOWS = [tuple(size) for sizes in LISTED.values() for size in sizes]

# Each frame begins by setting the pen's transform. A dial's face is an oval in slate, and they're
# painted nearest first. A letter is written on the disc that was painted just before it.
WATCH_THE_PEN = """{
  let oval, dials = [], letters = [];
  const watch = (name, note) => {
    const paint = CanvasRenderingContext2D.prototype[name];
    CanvasRenderingContext2D.prototype[name] = function (...args) {
      note(this, ...args);
      return paint.apply(this, args);
    };
  };
  watch("setTransform", () => { dials = []; letters = [] });
  watch("ellipse", (pen, x, y, across, down) => {
    const {a: scale, e: left, f: top} = pen.getTransform();
    oval = {x: left + x * scale, y: top + y * scale, across: across * scale, down: down * scale};
  });
  watch("fill", pen => pen.fillStyle == "#28495a" && dials.unshift(oval));
  watch("fillText", () => letters.push(oval));

  // Every pixel that shows a dial or a letter, with the button that it should pick. Letters lie on
  // top, and a pixel on the line between two halves may pick either.
  window.painted = () => {
    const pixels = new Map();
    for (const [turbine, it] of [...dials.entries(), ...letters.entries()])
      for (let x = Math.ceil(it.x - it.across); x <= it.x + it.across; x++)
        for (let y = Math.ceil(it.y - it.down); y <= it.y + it.down; y++)
          if (Math.hypot((x - it.x) / it.across, (y - it.y) / it.down) <= 1 && Math.abs(x - it.x) >= 1)
            pixels.set(`${x} ${y}`, [x, y, `crank-${turbine}-${x < it.x ? "left" : "right"}`]);
    return [...pixels.values()];
  };
}"""

MISSED = """pixels => pixels.filter(([x, y, button]) =>
  document.elementFromPoint(x, y).closest("button")?.id != button)"""


def painted(tab, window, count):
    """Gives the window this size, and draws some of the pixels that show a dial or a letter."""
    width, height = window
    tab.resize(width, height)
    tab.wait_for(f"document.querySelector('canvas').width == {width}")
    tab.read("0")
    return random.Random(width * height).sample(tab.read("painted()"), count)


def tapped(tab, x, y):
    """What's previewed by a finger that's as broad as a real one, which a page test's isn't."""
    tab.read("document.activeElement.blur()")
    tab.tap({"x": x, "y": y}, radius=15)
    return tab.read("document.querySelector('.aimed')?.id")


def faults(tab):
    for farm in ["5", "12", "tempest-88"]:
        tab.visit(f"farm={farm}")
        for window in WINDOWS:
            if missed := tab.read(f"({MISSED})({painted(tab, window, 1000)})"):
                yield f"{farm} at {window}: {len(missed)} of 1000 pixels, such as {missed[0]}"

    for x, y, button in painted(tab, (320, 568), 100):
        if (picked := tapped(tab, x, y)) != button:
            yield f"a tap at ({x}, {y}) picked {picked}, and not {button}"


def check(tab):
    assert len(WINDOWS) > 20
    tab.call("Page.addScriptToEvaluateOnNewDocument", source=WATCH_THE_PEN)
    if found := list(faults(tab)):
        sys.exit("\n".join(found))


chromium.run(chromium.Tab, check)
