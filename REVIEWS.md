# Reviews

## 2027-01-09, of 52d2cc3

One bug was found, in a season's buttons. None was found in the rules.

### The bug: a press meant for Restart can give up a season's farm for good

- **Input.** With nothing stored, open `?farm=season-12` at 1280 by 720 and crank A left four times. While
  the fourth cascade plays, the sign says "The squall is here" and Restart is on. Point at the middle of
  Restart, and click just as the cascade ends. The click here came 0.2 s after the verdict, about as long as
  it takes to react. A tap at 390 by 800 does the same.
- **The right answer.** Farm 1 restarts, with 4 spares, or at worst nothing happens. A season has one try
  and no farm can be returned to, so a player who's reaching for Restart mustn't give the farm up. The page
  already guards against that for one Enter too many, and for a double click.
- **What it did.** It went on to farm 2 of 7 and scored farm 1 as 0, with all 5 spares unspent. Neither
  Undo nor a reload brings the farm back. Restart spans x = 187 to 260 during the cascade, and once the
  player is caught, "Next farm" spans 220 to 278. A press well before or after that moment is safe.

### For the owner to decide

README.md allows each of these, and each was seen to cost a player something.

1. **A tab from before Rewind can wipe a season.** Win farm 1 of season 12 in a tab of 7c9c775, and rewind
   on farm 2 in a tab of this release. The old tab shows a fresh season. One crank there replaces the real
   one in both tabs, with no warning: farm 1, 0 stars, 5 spares.
2. **A kept season that's cut short starts afresh, with no warning.** A damaged logbook's text is at least
   set aside, though one bad score in it hides all the stars.
3. **With storage full, a reload takes a season back** to its last stored step. Here farm 2, with 3 stars
   and 3 spares, became farm 1, with 0 and 5. The page had warned that it couldn't save. An ordinary game
   that can't be stored is lost with no warning.
4. **Farms offers only the last unfinished season.** Win a farm of season 12, press "New season" and take a
   hint. Season 12 is still kept, but only its address leads to it, and a drawn number is easy to forget.
5. **At an address with no farm, a reload can drop a game.** Win farm 1 there, press Restart, make a move
   and reload. Farm 2 opens.

### What was tried

All of it was on the built site, in Chromium.

- Random play on 179 tour, wild and season farms, against a model and a solver written for this review:
  1,213 previews and cranks, 545 hints and 143 Rewinds, with Undo and reloads among them. Par, the facings,
  the spares and the offer of Rewind always agreed.
- Double clicks and taps on Hint and Next farm, held keys, Ctrl with a shortcut, and shortcuts in a dialog.
  None spent a spare that it shouldn't have.
- Two tabs on one season, also pressing in the same millisecond; Back and Forward; storage that's full,
  blocked or damaged; and 19 odd addresses.
- The hint after each first move of farm 12, and Rewind after 25 lost games there. The slowest took 0.16 s.
- Rewind's row and every turbine's buttons, in 221 windows from 320 by 568 to 2560 by 1400. All could be
  pressed.

Not tried: a real phone, a screen reader, the sound, and any other browser.

## 2027-01-09, a second look, of fc6b0ac

The code is the same as above, so that review's bug still stands. This one looked at where a pointer lands,
the keyboard, the browser's own settings, and long sessions. It found two more bugs, both smaller, and no
lost data.

### Bug 1: a click on a turbine's letter, or near the side of its dial, can crank another turbine

- **Input.** With nothing stored, open `?farm=season-12` at 1280 by 720. Crank D right and press Hint, which
  says "Crank A left, and the whole farm will face the storm". Click the left half of the letter A, at
  (899, 326). Or, at `?farm=12`, click the right side of D's dial, at (636, 339).
- **The right answer.** A left, and D right. For the letter, doing nothing would be fair too. README.md says
  to point at either side of a turbine, a hint names one by its letter, and a test says that "pointing at a
  turbine's dial or beside its hub picks that turbine". No other turbine is drawn at either point.
- **What it did.** The first click cranked D right, so the win in par was gone unless a spare was spent. The
  second cranked I left. The preview does name the other turbine, so a player who reads it before clicking
  is safe.
- **How often.** At 1280 by 720, 1366 by 650 and 1536 by 730, the middle of the letter picks another turbine
  for 14 of farm 12's 19, and for 5 of the 10 on season 12's first farm. A tap on those five at 390 by 664
  previews another too. Up to a fifth of a dial picks a neighbor. On the seven farms that were tried at
  1920 by 1080 and 390 by 800, every letter was right.

### Bug 2: in a high contrast theme, the open farm's name and the muted button can't be read

- **Input.** Have Chromium emulate `forced-colors: active`, which Windows' contrast themes turn on. Open
  `?farm=2`, press Mute, and open Farms.
- **The right answer.** "2. Crooked Lane" and the button's icon can be read, as the other tiles and buttons can.
- **What it did.** In a dark theme both are black on nearly black, and in a light one the name is white on
  nearly white. Both can still be pressed.

### For the owner to decide

1. **The letter keys do nothing in a Russian layout.** The H key, which types "р" there, gave no hint. The
   buttons still work, and so does H with Caps Lock on.
2. **The lanterns' wire can cross the island.** On season 12's first farm at 1280 by 720, it runs over the
   grass to the right of J. It's only a blemish.

### What was tried

All of it was on the built site, in Chromium.

- The whole tour by keyboard alone, for 36 of 36 stars. A separate search listed every plan that makes par
  on each farm, and they bear out the lessons.
- All of season 14285, whose farms' numbers wrap past 99999, by finger, with reduced motion and a processor
  slowed four times. The window was turned during cascades, and each "Next farm" and "Finish season" was
  tapped twice. It ended with 21 stars and 5 spares, and came back so after a reload.
- Enter and Space held on a season's Undo, Enter held on a crank, and keys after the focused button has gone.
  Scrolling the dialogs by key, double clicks on their tiles and backdrop, and a win while Farms is open.
  None made a move or spent a spare that it shouldn't have.
- Shrinking the window during a cascade, down to 1 by 1, and default fonts of 20 and 24 pixels. Every
  cascade ended, and with the larger fonts a caught season's buttons could all be pressed.
- 200 rounds of a crank, Undo and Farms. The page gained no nodes or listeners, and its heap stayed near 12 MB.
- The notes that the tour asks the browser to play, which are all between 131 and 1,175 Hz.

Not tried: a real phone, a real contrast theme, a screen reader, listening to the sound, and any other browser.
