#!/usr/bin/env python3
"""Goes Back to a page that Chromium has kept frozen, game and all."""
import os, pathlib, sys

import chromium

RESTART = ".tools button:nth-child(2)"


class Tab(chromium.Tab):
    def back(self):
        history = self.call("Page.getNavigationHistory")
        earlier = history["entries"][history["currentIndex"] - 1]
        arrival = self.navigate("Page.navigateToHistoryEntry", entryId=earlier["id"])
        if arrival != "BackForwardCacheRestore":
            pathlib.Path(os.environ["SKIP_FILE"]).write_text("Chromium didn't keep the page")
            sys.exit(0)

    def expect_moves(self, moves):
        """The page shows this many moves, and still does after a reload."""
        before = self.moves()
        self.load("Page.reload")
        after = self.moves()
        assert before == after == moves, f"{before} moves, and {after} after a reload, not {moves}"


def check(tab):
    tab.resize(1280, 720)

    # Another farm drops the game.
    tab.visit("farm=12")
    tab.crank("4-left")
    tab.visit("farm=3")
    tab.back()
    tab.expect_moves(0)

    # So does going Back to another farm, even if nothing has been played there.
    tab.visit("farm=4")
    tab.crank("4-left")
    tab.back()
    tab.visit("farm=4")
    tab.expect_moves(0)

    # A move that was made on the same farm, at another address, counts here too.
    tab.visit("farm=12")
    tab.crank("4-left")
    tab.visit("farm=012")
    tab.crank("4-left")
    tab.back()
    tab.expect_moves(2)

    # A page that isn't a farm drops nothing.
    tab.navigate("Page.navigate", url=f"{tab.address}/icon.svg")
    tab.back()
    tab.expect_moves(2)

    # A season drops the game too.
    tab.visit("farm=season-12")
    tab.back()
    tab.expect_moves(0)

    # A season's frozen page takes up what was played while it was away.
    tab.visit("farm=season-12")
    tab.crank("4-left")
    tab.visit("farm=SEASON-12")
    tab.click("[aria-label=Undo]")
    tab.back()
    standing = tab.text_of(".standing")
    assert standing.startswith("4 spares"), standing
    tab.expect_moves(0)

    # At the address with no farm, a game on a farm that has stars outlasts entering that address
    # again, and coming Back to it from a page that isn't the game.
    card = "[...document.querySelectorAll('h2, dd')].map(it => it.innerText)"
    tab.load("Page.navigate", url=tab.address)
    tab.crank("0-right")
    tab.click(RESTART)
    tab.crank("1-left")
    tab.load("Page.navigate", url=tab.address)
    assert tab.read(card) == ["First Gust", "3 of 7", "1", "1"], tab.read(card)
    tab.navigate("Page.navigate", url=f"{tab.address}/icon.svg")
    tab.back()
    assert tab.read(card) == ["First Gust", "3 of 7", "1", "1"], tab.read(card)


chromium.run(Tab, check)
