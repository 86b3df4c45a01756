# The Untouched Fruitcake

A game in a web page. Steal strips and wedges from a 2,000 g fruitcake, then push the remains together so neatly that Mrs. Pruitt next door takes it back as whole. It returns each year, seams and all, and she looks a little harder.

    stet run --watch    # serves it at http://127.0.0.1:8080
    stet test           # needs Node 22.15 or later, and Chromium
    stet prove

## How to play

1. **Cut.** Drag a line across the cake, choose a strip or a wedge and its width, and eat it.
2. **Mend.** Drag a piece to slide it, and its gold knob to turn it. Flat faces settle against each other. Up to 200 pushes can be undone, until the next bite or a reload. A bite can't be.
3. **Hand it back.** She looks for notches, broken icing lines and half cherries. With Hints on, you can see her measurements first.

To see how a cut will close before you bite, **Rehearse** it (R). The portion is lifted out in pretense, and you mend as usual. Then **Do it for real** (F), or **Put it back** (B).

For fine work, **Closer** (C) switches between the whole table and a close view.

"How to play" on the page lists the keys. The game and your best score are saved in the browser.

## The rules

Three things must always hold. She objects only to a flaw that's really there and beyond her tolerance, and you can see her point to it. What's under the pointer is what you cut or take hold of, in either view. The picture stays where it is on the screen during a drag, at any screen size.

The brief left these open.

- A portion is at least 40 g. You have to take one each year, and can take more, up to 200 g in all. Shavings thinner than about half a millimeter crumble, and are eaten with the portion.
- She overlooks 6.0 mm in the first year, and 0.5 mm less each year, down to 2.0 mm. So a seam that passed once can be caught later, unless you eat it.
- Flaws are measured to a tenth of a millimeter, up to 30 mm.
  - A **notch** is how far the cake is from a ribbon pulled tight around it, or how far a cut face is from the cake in front of it. A bare face counts for no more than its own length.
  - A **break in the icing** is how far a line's cut end is from its nearest partner. Three rules give it partners, and the smallest gap counts.
    - **Across a cut.** An end on another piece is a partner if it's across the cut, and so not on the same face. An end that faces back may lie up to 1 mm behind the cut. It may lie farther behind if the two are on opposite faces, were across a cut as baked, and have slid past each other.
    - **Around a corner.** Where seams cross, a line can stop at one seam and go on from the other. Think of each line as drawn with one stroke of a pen, so that each stretch of it has a start and a finish. Two ends on different pieces share a corner if either is across the other's cut, now or as baked. They're then partners if one is a finish and the other a start, or if they point opposite ways. But she won't borrow an end whose own line goes on somewhere nearer, from finish to start around a corner.
    - **At a nicked bend.** The line is 3 mm wide, so a cut that takes the tip off a bend may only nick it. Two ends that head toward each other, and aren't on opposite faces, count only for the stretch between them where all of that width was cut away.
  - Icing that **meets a seam at a slant** is measured from end to end, along the seam. At 20°, closing a 3 mm strip leaves a break of 8.2 mm, though the line is under 3 mm out of true.
  - A **stray tip of icing** counts like any other end, however small it is. With no partner, that's 30+ mm.
  - A **half cherry** is how far its cut side is from one that faces it on another piece, and counts for no more than its thinner part, or than the length of that side.
- The pieces that pass are stuck together by next year, and only the knife parts them.
- The score leaves out the year in which she notices. If the cake passes at 200 g or less, you've won.

### Rehearsals

- There are three a year, and unused ones don't carry over. Starting one spends it, however it ends. You can start one whenever you could eat the portion, so the knife has to be in hand.
- You can lift out more portions in the same rehearsal. Each is at least 40 g, and with what you've really eaten this year they come to 200 g at most. Undo takes back the rehearsal's pushes, but not a portion.
- The hints measure the rehearsed cake against this year's tolerance. The ledger, the best score and the album stay real. The cake can't be handed back, and New cake asks first.
- **Do it for real** eats all that was lifted out, whatever the hints say, and leaves the pieces as they're shown, even in the middle of a drag. There's then nothing to undo.
- **Put it back** restores the cake, and the real pushes that Undo could take back. The knife is in hand again, where it was when the rehearsal began. As always, the Undo button is under Push, and its key works with either tool.
- A rehearsal is saved with its knife, so a reload or another tab goes on with it, and gives none back. Undo is forgotten on a reload, and for a cake that another tab has changed. A game that was saved before there were rehearsals has three left.

### The close view

- It shows 140 mm across in place of 280. Words, rings, handles and the gold knob keep their size on the screen, and so does how near you have to press.
- It's centered on the middle of the cake when it's switched on, and afresh at each new year, new game and reload, even if another tab did that. Otherwise it holds still.
- What's under the pointer is what you cut or take hold of, so a drag goes half as many millimeters. The keys and the Turn buttons take the same steps in both views.
- A handle or a knob that's outside the picture can't be taken hold of. A flaw that's outside it still counts in the measurements.
- A ring whose middle is outside the picture gets a small arrow of its color at the edge, which points toward it. Arrows that would cover each other move along the edge. They show only when the rings do, and a press goes through them.
- Switching moves no piece, and changes no weight, measurement, rehearsal or Undo. C does nothing during a drag. If the button or another tab switches then, the picture changes when the drag is over.
- **Her inspection and her verdict always show the whole table,** since she has to point at a flaw that you can see. The button is among the tools, and comes back with them, still on.
- With the cake near the table's edge, the view reaches past that edge. Pieces and handles still stop there.
- It's off for a new player, and the choice is saved. The album's pictures don't change.

### The screen

A press takes hold of what's drawn under it: the gold knob, or a piece by its top or its side. A press on the bare plate takes the knob or a piece if one is near. A new line is the part of your drag where a handle can go, which is up to 132 mm from the plate's middle each way.

During a drag, the page isn't scrolled by the wheel over the picture, or by the arrows and the other keys that scroll.

Handing the cake back scrolls the picture into view, and so does her verdict. If the picture is taller than the screen, that shows the middle of the cake, and then the flaw that she objects to. Her words and the next button may be farther down, and a finger on the picture then scrolls to them.

On a phone of 390 by 800, the cake, the three measurements, the year and the score show together without scrolling, and so does Closer while you cut, mend or rehearse.

## Known limits

- One key press or Turn can, rarely, throw a thin piece about 40 mm through its neighbor. Undo takes it back.
- Where several seams meet within a few millimeters, she can still, rarely, count a break in icing that looks joined.
- She measures each piece by itself, so an old seam within a few millimeters of a flaw can make it count for less. With a seam aimed at the flaw, a notch of 7.6 mm became 5.2, a half cherry of 7.3 mm became 3.8, and a break of 23.7 mm became 3.5.
- A reload restores your own scroll position, even if that hides her ring.
- If two tabs save within a few milliseconds, one tab's move can be lost. A browser that's killed can lose its last minute of moves. If storage is full, the page says so and the game goes on, but a reload loses the moves since it filled. A rehearsal that was never saved, for any of these reasons, is given back by a reload.
- The page doesn't tell you when it has replaced a damaged save with a new game. The shapes and places of a saved game's pieces are taken on trust.
- Stet's pages are experimental. The game has only been tried in Chromium, where touch was emulated.

## What's proved

These are proved of the rules in site/src/rules, for any move that finishes without a panic. They hold within one game, since starting over clears the cake, the score and the album. That each control applies the right rule, and that the page shows the result, is only tested.

- **The weights add up.** The pieces on the plate and what's been eaten are whole grams, and always total 2,000. So do the score, this year's helping and the pieces. That a piece's weight fits its size is only tested.
- **She objects only beyond the tolerance.** A cake that's handed back passes exactly when no flaw that was measured on it is over that year's tolerance, as given above. Otherwise she names the largest. Finding the flaws, measuring them and pointing to the right place are only tested.
- **Each year starts with exactly the pieces left the year before,** with the same shapes, places and weights, stuck together. Handing the cake back doesn't change it, and nothing can until the next year starts.
- **A rehearsal changes nothing real until it's done for real.** No other move in one changes the real cake, the score or the album, and the cake can't be handed back. Putting it back leaves exactly the pieces, places and weights that you had.
- **Doing it for real gives exactly the rehearsed cake,** which can then be handed back at the same tolerance.
- **A year has three rehearsals and 200 g.** One starts exactly when the portion could be eaten, none is under way and one is left. That spends one, and only a new year brings the count back to three. Another portion is lifted out exactly when it's at least 40 g, and fits in the 200 with all that's been eaten and lifted out that year.
- **A push moves just one chunk,** which is a group of pieces that are stuck together. The other chunks stay where they lie, and no piece gains or loses any cake. That the chunk goes where you push it, with its pieces still together and unstretched, is only tested.
- **Undo only moves pieces.** It works only while the cake is being mended, and leaves the same pieces in the same chunks. That they go back to where they last were is only tested.
- **The album gains exactly the cake that passed,** and never loses or changes one.
- **A portion is eaten exactly when it's allowed:** before the cake is handed back, outside a rehearsal, and from 40 g to what's left of the year's 200. The cake is never all gone. Which pieces the knife takes is only tested.
- **The close view is 140 mm across, and the whole table is 280.** Only the arithmetic from a spot in the picture to a place on the table is proved. Which view is in use, centering it on the cake, and what a press cuts or takes hold of are only tested.
- **The scroll that's worked out for her visit shows the place that's asked for,** and the whole picture if it fits. That the page asks for her flaw, and scrolls there, is only tested.
- **Passing adds the year's helping to the score,** and being caught adds nothing. Nothing eaten comes back, the score never falls, and being caught is final.

Of the page itself, this much is proved:

- **Only five short functions save anything:** one each for the game, the best score, Hints, Sound and Closer. That each saves only its own part, and the game only by the rules above, is only tested.
- **A move is refused if it was meant for a different game than the one it's applied to.** That's how a tab that has missed another's change only catches up. That the page compares the game on screen with the newest saved one is only tested.
- **Switching views makes no move in the game.** That it leaves the measurements and Undo alone is only tested.

## What's checked as it runs

A saved game is checked as it's read. If its weights don't add up, its helping or its rehearsal is too large, its rehearsal wasn't counted, or it's caught for a flaw within the tolerance, a new game starts.

## What's only tested

- That a flaw is really there to see.
  - On generated cakes, a second measurement that shares only basic geometry with hers has to confirm each flaw's kind, place and size. It confirms nothing on a sound rim, an unbroken line or a whole cherry. Both follow the rules above, so it can't show that those are fair.
  - Her largest flaw of each kind is short of the true one by no more than 1 mm for a notch, 0.5 mm for a cherry, or rounding for the icing.
  - With nothing eaten, no flaw is larger than the pieces were moved.
  - Where two or three seams cross on a line, a break is no larger than the step to where the line goes on, unless it's at a stray tip. A line that stops just beyond an old seam is still a break.
  - Where a cut has shaved a bend in the icing, the break is no longer than the stretch where none of the painted line is left.
  - Some sizes were worked out by hand, and the canvas has the icing and the cherries where she looks for them.
- That a cut takes what's under the knife, that a piece's weight is within a gram of what its size says, and that pieces never overlap or leave the table.
- That the game can be won: a test replays a 14-year game.
- That her verdict is the one that the hints gave, even if the cake is handed back in the middle of a drag.
- That putting a rehearsal back returns the knife and keeps the real pushes for Undo, and that a double click only starts or ends one.
- That the close view has an arrow to each ring that's outside it, holds still, is centered afresh when it should be, and keeps words and handles their size. That a switch leaves the measurements, Undo and a drag alone, and that she points to a flaw that's outside the view.
- That a press takes the piece whose top or side is drawn under it, and that a cut is on the line that was drawn, in either view.
- That a phone's first screen has all that it should, with a mouse or a touch screen.
- That the picture holds still during a drag, and that her ring is on the screen at her verdict, on screens of many sizes.
- The page: its figures, some of the canvas's pixels, dragging, touch, keys, Undo, saving, and a second tab, including one that has missed a change.

How it looks was checked by eye. The sounds run in the tests, but nobody has listened to them.

## The code

- site/src/rules has the geometry, the cake, the inspection, the game and its moves, and the picture's frame, with no vars or views.
- site/src/picture draws on the canvas.
- site/src has the state (play, best, aim, mend, rehearsal, visit, readings, closer), the input (pointer, keys) and the views.

It uses Stet's look, icons, dialog, shortcuts and storage. It leaves out extra/undo, which gives up a step before the game has accepted the move; extra/gestures, which pans and zooms a whole picture and can't turn anything; extra/zoomable, which takes drags and the arrows for panning and would enlarge the words too; and extra/data_table, since the ledger is four fixed figures and the album is a row of pictures.
