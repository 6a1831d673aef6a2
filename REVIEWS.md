# Reviews

## 2027-01-09, of 52d2cc3

One bug was found, in a season's buttons. None was found in the rules.

### The bug: a press meant for Restart can give up a season's farm for good

- **Input.** With nothing stored, open `?farm=season-12` at 1280 by 720 and crank A left four times. While
  the fourth cascade plays, the sign says "The squall is here" and Restart is on. Point at the middle of
  Restart, and click just as the cascade ends. The click here came 0.2 s after the verdict, about as long as
  it takes to react. A tap at 390 by 800 does the same.
- **The right answer.** Farm 1 restarts, with 4 spares, or at worst nothing happens. A season has one try
  and no farm can be returned to, so a player who's reaching for Restart mustn't give the farm up. The page
  already guards against that for one Enter too many, and for a double click.
- **What it did.** It went on to farm 2 of 7 and scored farm 1 as 0, with all 5 spares unspent. Neither
  Undo nor a reload brings the farm back. Restart spans x = 187 to 260 during the cascade, and once the
  player is caught, "Next farm" spans 220 to 278. A press well before or after that moment is safe.

### For the owner to decide

README.md allows each of these, and each was seen to cost a player something.

1. **A tab from before Rewind can wipe a season.** Win farm 1 of season 12 in a tab of 7c9c775, and rewind
   on farm 2 in a tab of this release. The old tab shows a fresh season. One crank there replaces the real
   one in both tabs, with no warning: farm 1, 0 stars, 5 spares.
2. **A kept season that's cut short starts afresh, with no warning.** A damaged logbook's text is at least
   set aside, though one bad score in it hides all the stars.
3. **With storage full, a reload takes a season back** to its last stored step. Here farm 2, with 3 stars
   and 3 spares, became farm 1, with 0 and 5. The page had warned that it couldn't save. An ordinary game
   that can't be stored is lost with no warning.
4. **Farms offers only the last unfinished season.** Win a farm of season 12, press "New season" and take a
   hint. Season 12 is still kept, but only its address leads to it, and a drawn number is easy to forget.
5. **At an address with no farm, a reload can drop a game.** Win farm 1 there, press Restart, make a move
   and reload. Farm 2 opens.

### What was tried

All of it was on the built site, in Chromium.

- Random play on 179 tour, wild and season farms, against a model and a solver written for this review:
  1,213 previews and cranks, 545 hints and 143 Rewinds, with Undo and reloads among them. Par, the facings,
  the spares and the offer of Rewind always agreed.
- Double clicks and taps on Hint and Next farm, held keys, Ctrl with a shortcut, and shortcuts in a dialog.
  None spent a spare that it shouldn't have.
- Two tabs on one season, also pressing in the same millisecond; Back and Forward; storage that's full,
  blocked or damaged; and 19 odd addresses.
- The hint after each first move of farm 12, and Rewind after 25 lost games there. The slowest took 0.16 s.
- Rewind's row and every turbine's buttons, in 221 windows from 320 by 568 to 2560 by 1400. All could be
  pressed.

Not tried: a real phone, a screen reader, the sound, and any other browser.
