#!/usr/bin/env python3
"""Reads the page back from screenshots in a high contrast theme, which a page test can't turn on."""
import json, sys

import chromium

# These are WCAG's least contrasts.
FOR_WORDS, FOR_MARKS = 4.5, 3

# It gives a function from a box to the luminance of each pixel in it.
DECODE = """async png => {
  const bytes = Uint8Array.from(atob(png), letter => letter.charCodeAt(0));
  const picture = await createImageBitmap(new Blob([bytes]));
  const pen = new OffscreenCanvas(picture.width, picture.height).getContext("2d");
  pen.drawImage(picture, 0, 0);
  const linear = value => ((value / 255 + 0.055) / 1.055) ** 2.4;
  return ({x, y, width, height}) => {
    const box = [x, y, width, height].map(length => Math.round(length * devicePixelRatio));
    const {data} = pen.getImageData(...box);
    return Array.from({length: data.length / 4}, (_, i) =>
      [0.2126, 0.7152, 0.0722].reduce((sum, share, part) => sum + share * linear(data[4 * i + part]), 0));
  };
}"""

BOXES = "selector => [...document.querySelectorAll(selector)].map(it => it.getBoundingClientRect().toJSON())"


def contrast(one, other):
    return (max(one, other) + 0.05) / (min(one, other) + 0.05)


class Tab(chromium.Tab):
    def boxes(self, selector):
        return [box for box in self.read(f"({BOXES})({json.dumps(selector)})") if box["width"] > 0]

    def look_at(self, boxes):
        """The luminances in each box, once the page's transitions have ended."""
        self.wait_for("document.getAnimations().every(it => it.effect.target.closest('.handles'))")
        png = self.call("Page.captureScreenshot")["data"]
        return self.read(f"({DECODE})('{png}').then(read => {json.dumps(boxes)}.map(read))")

    def point_at(self, selector):
        [box] = self.boxes(selector)
        point = {"x": box["x"] + box["width"] / 2, "y": box["y"] + box["height"] / 2}
        self.call("Input.dispatchMouseEvent", type="mouseMoved", **point)
        return point

    def click(self, selector):
        point = self.point_at(selector)
        for step in ["mousePressed", "mouseReleased"]:
            self.call("Input.dispatchMouseEvent", type=step, button="left", clickCount=1, **point)

    def crank(self, *cranks):
        for crank in cranks:
            self.click(f"#crank-{crank}")
            self.wait_for("document.querySelector('.aimed, .verdict') != null")


def faint(tab, selector, least):
    """Whether any match lacks that much contrast between its lightest and darkest pixels."""
    boxes = tab.boxes(selector)
    assert boxes, selector
    if any(contrast(min(seen), max(seen)) < least for seen in tab.look_at(boxes)):
        yield f"{selector} can't be read"


def alike(tab, one, other, down=0.5):
    """Whether a match of each has the same shade, in its middle and that far down."""
    ones, others = tab.boxes(one), tab.boxes(other)
    assert ones and others, (one, other)
    spots = [
        {"x": it["x"] + it["width"] / 2, "y": it["y"] + it["height"] * down, "width": 0.5, "height": 0.5}
        for it in ones + others
    ]
    shades = [shade for [shade] in tab.look_at(spots)]
    if any(contrast(a, b) < FOR_MARKS for a in shades[: len(ones)] for b in shades[len(ones) :]):
        yield f"{one} can't be told from {other}"


def faults(tab):
    tab.visit("farm=1")
    tab.crank("0-right")
    tab.visit("farm=2")
    tab.crank("0-left")
    tab.click("[aria-label=Mute]")
    yield from faint(tab, "[aria-label=Mute][aria-pressed=true] svg", FOR_MARKS)
    assert len(tab.boxes(".pips i")) == 4 and len(tab.boxes(".spent")) == 1
    yield from alike(tab, ".pips i:not(.spent)", ".spent")

    tab.click("[aria-label=Farms]")
    yield from faint(tab, ".tile[aria-current=true] strong", FOR_WORDS)
    yield from faint(tab, ".tile[aria-current=true] .stars svg", FOR_MARKS)
    yield from alike(tab, ".tile[aria-current=true]", ".tile[aria-current=false]", down=0.05)
    yield from alike(tab, ".earned svg", ".tile[aria-current=false] .stars > :not(.earned) svg")


def check(tab):
    # The window is tall enough that no dialog has to be scrolled.
    tab.call("Emulation.setTouchEmulationEnabled", enabled=False)
    tab.call(
        "Emulation.setDeviceMetricsOverride", width=900, height=1200, deviceScaleFactor=2, mobile=False
    )
    found = []
    for theme in ["dark", "light"]:
        media = {"forced-colors": "active", "prefers-color-scheme": theme}
        features = [{"name": name, "value": value} for name, value in media.items()]
        tab.call("Emulation.setEmulatedMedia", features=features)
        found += [f"{theme}: {fault}" for fault in faults(tab)]
        tab.read("localStorage.clear()")
    if found:
        sys.exit("\n".join(found))


chromium.run(Tab, check)
