# The Untouched Fruitcake

A game in a web page. Steal strips and wedges from a 2,000 g fruitcake, then push the remains together so neatly that Mrs. Pruitt next door takes it back as whole. It returns each year, seams and all, and she looks a little harder.

    stet run --watch    # serves it at http://127.0.0.1:8080
    stet test           # needs Node 22.15 or later, and Chromium
    stet prove

It's written in Stet, whose pages are experimental. It has only been tried in Chromium.

## How to play

1. **Cut.** Drag a line across the cake, choose a strip or a wedge and its width, and eat it.
2. **Mend.** Drag a piece to slide it, and its gold knob to turn it. Flat faces settle against each other. A push can be undone, but a bite can't.
3. **Hand it back.** She looks for notches, broken icing lines and half cherries. With Hints on, you can see her measurements first.

"How to play" on the page lists the keys. The game and your best score are saved in the browser.

## The rules

The brief left these open.

- A portion is at least 40 g. You have to take one each year, and can take more, up to 200 g in all. Shavings thinner than about half a millimeter crumble, and are eaten with the portion.
- She overlooks 6.0 mm in the first year, and 0.5 mm less each year, down to 2.0 mm. So a seam that passed once can be caught later, unless you eat it.
- Flaws are measured to a tenth of a millimeter, up to 30 mm.
  - A **notch** is how far the cake is from a ribbon pulled tight around it, or how far a cut face is from the cake in front of it. A bare face counts for no more than its own length.
  - A **break in the icing** is how far a line's cut end is from the nearest end across the cut. An end on the same face or the same piece isn't across it, so a cut that takes only the tip off a bend breaks the line. Ends on opposite faces that were across a cut still count once they've slid past each other.
  - A **half cherry** is how far its cut side is from one that faces it on another piece, and counts for no more than its thinner part.
- The pieces that pass are stuck together by next year, and only the knife parts them.
- The score leaves out the year in which she notices. If the cake passes at 200 g or less, you've won.

## What's proved

The claims are in site/src/rules, and are about calls that return.

- **The weights add up.** The pieces on the plate and what's been eaten are whole grams, and always total 2,000. So do the score, this year's helping and the pieces.
- **She objects only beyond the tolerance.** A cake that's handed back passes exactly when no flaw that was measured on it is over that year's tolerance. Otherwise she names one of those flaws, which has a place and is over the tolerance. Finding and measuring the flaws is only tested, and so are the tolerance's figures.
- **Each year starts with exactly the pieces left the year before,** with the same shapes, places and weights. Handing the cake back doesn't change it, and no cut or push can until the next year starts.
- A portion is at least 40 g, a year's portions are at most 200 g, and the cake is never all gone. Passing adds the year's helping to the score, and being caught adds nothing.

## What's only tested

- That a flaw is really there to see. Tests compare sizes with figures worked out by hand, look at the spot where she points, and check that seams with nothing taken from them are never flaws.
- That a piece's weight matches its size, and that pieces never overlap or leave the table.
- That the game can be won: a test replays a 14-year game.
- The page: its figures, some of the canvas's pixels, dragging, touch, keys, Undo, saving and a second tab.

How it looks was checked by eye. The sounds run in the tests, but nobody has listened to them.

## The code

- site/src/rules has the geometry, the cake, the inspection and the game, with no vars or views.
- site/src/picture draws on the canvas.
- site/src has the state (play, aim, mend, visit, readings), the input (pointer, keys) and the views.

It uses Stet's look, icons, dialog, shortcuts, storage and undo. It leaves out extra/gestures, which pans and zooms a whole picture and can't turn anything, and extra/data_table, since the ledger is four fixed figures and the album is a row of pictures.
