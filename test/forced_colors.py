#!/usr/bin/env python3
"""Reads the page back from screenshots in a high contrast theme, which a page test can't turn on."""
import json, sys

import chromium

# These are WCAG's least contrasts.
FOR_WORDS, FOR_MARKS = 4.5, 3

# It gives a function from a box to the luminance of each pixel in it.
DECODE = """async png => {
  const bytes = Uint8Array.from(atob(png), letter => letter.charCodeAt(0));
  const picture = await createImageBitmap(new Blob([bytes]));
  const pen = new OffscreenCanvas(picture.width, picture.height).getContext("2d");
  pen.drawImage(picture, 0, 0);
  const linear = value => ((value / 255 + 0.055) / 1.055) ** 2.4;
  return ({x, y, width, height}) => {
    const box = [x, y, width, height].map(Math.round);
    const {data} = pen.getImageData(...box);
    return Array.from({length: data.length / 4}, (_, i) =>
      [0.2126, 0.7152, 0.0722].reduce((sum, share, part) => sum + share * linear(data[4 * i + part]), 0));
  };
}"""

WORDS = """selector => [...document.querySelectorAll(`:is(${selector}) *`)]
  .flatMap(element => [...element.childNodes])
  .filter(node => node instanceof Text && node.data.trim())
  .flatMap(node => {
    const range = new Range();
    range.selectNode(node);
    return [...range.getClientRects()].filter(box => box.width > 2).map(box => [node.data, box.toJSON()]);
  })"""

# Each kind is hidden in turn, to see what difference it made.
MARKS = ["svg", "i", "figure line", "figure circle", "figure path"]

CARDS = ".glass, .countdown"


def contrast(one, other):
    return (max(one, other) + 0.05) / (min(one, other) + 0.05)


class Tab(chromium.Tab):
    def look_at(self, boxes):
        """The luminances in each box, once the page's transitions have ended."""
        self.wait_for("document.getAnimations().every(it => it.effect.target.closest('.handles'))")
        png = self.call("Page.captureScreenshot")["data"]
        return self.read(f"({DECODE})('{png}').then(read => {json.dumps(boxes)}.map(read))")

    def set_visibility(self, selector, value):
        self.read(f"document.querySelectorAll('{selector}').forEach(it => it.style.visibility = '{value}')")

    def play(self, *cranks):
        """Makes each crank, and waits for its cascade to end."""
        for crank in cranks:
            self.crank(crank)
            self.wait_for("document.querySelector('.aimed, .verdict') != null")


def unreadable(tab, within):
    """Every word, icon and mark in there that doesn't stand out from what's behind it."""
    words = tab.read(f"({WORDS})({json.dumps(within)})")
    assert words
    for (text, _), seen in zip(words, tab.look_at([box for _, box in words])):
        if contrast(min(seen), max(seen)) < FOR_WORDS:
            yield f'"{text}" can\'t be read'

    for kind in MARKS:
        selector = f":is({within}) {kind}"
        if boxes := tab.boxes(selector):
            shown = tab.look_at(boxes)
            tab.set_visibility(selector, "hidden")
            pairs = zip(shown, tab.look_at(boxes))
            tab.set_visibility(selector, "")
            if faint := sum(max(map(contrast, *pair)) < FOR_MARKS for pair in pairs):
                yield f"{faint} of {selector} can't be seen"


def alike(tab, one, other, down=0.5):
    """Whether a match of each has the same shade, in its middle and that far down."""
    ones, others = tab.boxes(one), tab.boxes(other)
    assert ones and others, (one, other)
    spots = [
        {"x": it["x"] + it["width"] / 2 - 0.5, "y": it["y"] + it["height"] * down - 0.5, "width": 1, "height": 1}
        for it in ones + others
    ]
    shades = [shade for [shade] in tab.look_at(spots)]
    if any(contrast(a, b) < FOR_MARKS for a in shades[: len(ones)] for b in shades[len(ones) :]):
        yield f"{one} can't be told from {other}"


def stars_alike(tab, within):
    return alike(tab, f"{within} .earned svg", f"{within} .stars > :not(.earned) svg")


def finished_season():
    """Season 12, with its first farm won and the rest lost by cranking their last turbines."""
    def crank(turbine, side="left"):
        return {"crank": {"turbine": turbine, "side": side}}

    steps = [crank(3, "right"), crank(0), "go_on"]
    for turbines, par in [(10, 2), (14, 3), (14, 3), (18, 4), (18, 4), (18, 4)]:
        steps += [crank(turbines - 1)] * (par + 2) + ["go_on"]
    return json.dumps({"number": 12, "steps": steps, "ending": {"stars": 3, "spares": 5}, "turn": 1})


def faults(tab):
    tab.visit("farm=1")
    tab.play("0-right")
    yield from unreadable(tab, CARDS)

    # Mute is looked at under the pointer, and then without it.
    tab.visit("farm=2")
    tab.play("0-left")
    tab.click("[aria-label=Mute]")
    assert tab.boxes("[aria-label=Mute][aria-pressed=true]")
    yield from unreadable(tab, CARDS)
    tab.hover(tab.middle_of("#crank-0-right"))
    yield from unreadable(tab, CARDS)
    assert len(tab.boxes(".pips i")) == 4 and len(tab.boxes(".spent")) == 1
    yield from alike(tab, ".pips i:not(.spent)", ".spent")

    tab.click("[aria-label=Farms]")
    yield from unreadable(tab, "dialog")
    yield from alike(tab, ".tile[aria-current=true]", ".tile[aria-current=false]", down=0.05)
    yield from stars_alike(tab, ".tile[aria-current=false]")
    tab.click("[aria-label=Close]")
    tab.click("[aria-label='How to play']")
    yield from unreadable(tab, "dialog")

    # A season's buttons are off, and then Rewind is among them.
    tab.visit("farm=season-13")
    yield from unreadable(tab, CARDS)
    tab.play(*["9-left"] * 4)
    yield from unreadable(tab, CARDS)
    tab.read(f"localStorage['season/12'] = '{finished_season()}'")
    tab.visit("farm=season-12")
    yield from unreadable(tab, CARDS)
    yield from stars_alike(tab, ".result")

    # The open farm has some of its stars, and is under the pointer.
    tab.read("""localStorage.logbook = '{"best":{"3":2}}'""")
    tab.visit("farm=3")
    tab.click("[aria-label=Farms]")
    tab.hover(tab.middle_of(".tile[aria-current=true]"))
    yield from unreadable(tab, "dialog")
    yield from stars_alike(tab, ".tile[aria-current=true]")


def check(tab):
    # The window is tall enough that no dialog has to be scrolled.
    tab.call("Emulation.setTouchEmulationEnabled", enabled=False)
    tab.resize(700, 1200)
    found = []
    for theme in ["dark", "light"]:
        media = {"forced-colors": "active", "prefers-color-scheme": theme}
        features = [{"name": name, "value": value} for name, value in media.items()]
        tab.call("Emulation.setEmulatedMedia", features=features)
        found += [f"{theme}: {fault}" for fault in dict.fromkeys(faults(tab))]
        tab.read("localStorage.clear()")
    if found:
        sys.exit("\n".join(found))


chromium.run(Tab, check)
