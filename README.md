# The Untouched Fruitcake

This is a game in a web page. You steal strips and wedges from a 2,000 g fruitcake, and then push the remains together so neatly that Mrs. Pruitt next door takes it back as whole. The cake returns each year, seams and all, and she looks a little harder. The aim is to eat as much as you can before she notices.

## Starting it

You need Stet, which is the language that it's written in, and Node 22.15 or later. Run this in the project's folder, and open http://127.0.0.1:8080 in a browser.

    stet run --watch

## Your first year

Every new player gets the same cake, with the knife lying on a 10 mm strip down its middle.

1. **Cut.** Click **Eat 127 g**, which leaves a gap between two halves. The hints show what she would measure: 10.0 mm for notches, 10.6 mm for the icing and 4.0 mm for cherries. She overlooks only 6.0 mm this year, so red rings mark what she would see.
2. **Mend.** Drag the right half to the left until it touches the other. The hints now read 0.0, 3.5 and 0.0 mm.
3. **Hand it back.** Click **Hand it back**. She looks it over and takes it as whole, and your score is 127 g. Click **On to year 2** to get the cake again.

To cut somewhere else, drag a line across the cake, and choose a strip or a wedge and its width. You can also drag the knife itself, or the handle at either end of it. To turn a piece, drag its gold knob. **Rehearse** lets you try a cut before you bite, **Closer** enlarges the picture for fine work, and you can switch **Hints** off to judge by eye. "How to play" on the page lists the keys. The game and your best score are saved in the browser.

## The rules

SPEC.md is the owner's short description of the game, and these rules fill it out. Five things must always hold.

- What's been eaten and what remains always add up to the cake's original weight, in whole grams.
- Each year starts with exactly the pieces that were left the year before.
- She objects only to a flaw that's really there and beyond her tolerance, and you can see her point to it.
- What's under the pointer is what you cut or take hold of, in either view.
- The picture stays where it is on the screen during a drag, at any screen size.

### Eating, mending and scoring

- A portion is at least 40 g. You have to take one each year, and can take more, up to 200 g in all. Shavings thinner than about half a millimeter crumble, and are eaten with the portion.
- Flat faces settle against each other when you push them close. Up to 200 pushes can be undone, until the next bite. A bite can't be undone. The Undo button is under Push, and its key works with either tool.
- Undo is forgotten on a reload, and for a cake that another tab has changed.
- The pieces that pass are stuck together by next year, and only the knife parts them.
- The score is all that you ate in the years that passed, so it leaves out the year in which she notices. If the cake passes at 200 g or less, you've won.

### What she measures

She overlooks 6.0 mm in the first year, and 0.5 mm less each year, down to 2.0 mm. So a seam that passed once can be caught later, unless you eat it. She measures three kinds of flaw, to a tenth of a millimeter and up to 30 mm.

A **notch** is how far the cake is from a ribbon pulled tight around it, or how far a cut face is from the cake in front of it. A bare face counts for no more than its own length.

A **half cherry** is how far its cut side is from one that faces it on another piece. It counts for no more than its thinner part, or than the length of that side.

A **break in the icing** is how far a line's cut end is from its nearest partner. An end can have a partner in three ways, and the smallest gap counts.

- **Across a cut.** An end on another piece is a partner if it's across the cut, and so not on the same face. An end that faces back may lie up to 1 mm behind the cut. It may lie farther behind if the two are on opposite faces, were across a cut as baked, and have slid past each other.
- **Around a corner.** Where seams cross, a line can stop at one seam and go on from the other, and she accepts that. Think of each line as one stroke of a pen, so that every stretch of it that's left has a start and a finish. Two ends on different pieces share a corner if either is across the other's cut, now or as baked. They're then partners if one is a finish and the other is a start, or if they point opposite ways. But an end is spoken for, and can't be borrowed like this, if its own line goes on from finish to start around a nearer corner.
- **At a nicked bend.** The line is 3 mm wide, so a cut that takes the tip off a bend may only nick it. Two ends that head toward each other, and aren't on opposite faces, count only for the stretch between them where all of that width was cut away.

Icing that meets a seam at a slant is still measured from end to end, along the seam. At 20°, closing a 3 mm strip leaves a break of 8.2 mm, though the line is under 3 mm out of true. A stray tip of icing counts like any other end, however small it is. With no partner, that's 30+ mm.

### Rehearsals

**Rehearse** (R) lifts the portion out in pretense, and you then mend the cake as usual.

- There are three a year, and unused ones don't carry over. Starting one spends it, however it ends. You can start one whenever you could eat the portion, so the knife has to be in hand.
- You can lift out more portions in the same rehearsal. The limits on portions hold as if you had eaten them. Undo takes back the rehearsal's pushes since the last portion, but not a portion.
- The hints measure the rehearsed cake against this year's tolerance. The ledger of weights, the best score and the album of past years stay real. The cake can't be handed back, and New cake asks first.
- **Do it for real** (F) eats all that was lifted out, whatever the hints say, and leaves the pieces as they're shown, even in the middle of a drag. There's then nothing to undo.
- **Put it back** (B) restores the cake, and the real pushes that Undo could take back. The knife is in hand again, where it was when the rehearsal began.
- A rehearsal is saved with its knife, so a reload or another tab goes on with it, and gives none back. A game that was saved before there were rehearsals has three left.

### The close view

**Closer** (C) switches between the whole table, which is 280 mm across, and a close view of 140 mm. It's off for a new player, and the choice is saved.

- Words, rings, handles and the knob keep their size on the screen. The album's pictures don't change.
- The view is centered on the middle of the cake when it's switched on, and afresh at each new year, new game and reload, even if another tab did that. Otherwise it holds still.
- A drag goes half as many millimeters. The keys and the Turn buttons take the same steps in both views.
- A handle or a knob that's outside the picture can't be taken hold of. A flaw that's outside it still counts in the measurements.
- A ring whose middle is outside the picture gets a small arrow of its color at the edge, which points toward it. Arrows that would cover each other move along the edge. They show only when the rings do, and a press goes through them.
- Switching moves no piece, and changes no weight, measurement, rehearsal or Undo. C does nothing during a drag. If the button or another tab switches then, the picture changes when the drag is over.
- Her inspection and her verdict always show the whole table. The Closer button is among the tools, and comes back with them, still on.
- With the cake near the table's edge, the view reaches past that edge. Pieces, handles and the knob still stop there.

### The pointer and the screen

- A press takes the knob if it's on it, or else a piece's top, or else a piece's side. On the bare plate, it takes the knob if that's near, or else a piece that's near.
- How near you have to press is the same on the screen in both views. The exception is the foot of a piece's side, where it's 3 mm of the table in both.
- A new line is the part of your drag where a handle can go, which is up to 132 mm from the plate's middle each way.
- During a drag, the page isn't scrolled by the wheel over the picture, or by the arrows and the other keys that scroll.
- Handing the cake back scrolls the picture into view, and so does her verdict. If the picture is taller than the screen, that shows the middle of the cake, and then the flaw that she objects to. Her words and the next button may be farther down, and a finger on the picture then scrolls to them.
- On a phone of 390 by 800, the cake, the three measurements, the year and the score show together without scrolling. So does Closer, while you cut, mend or rehearse.

## What's proved

`stet prove` proves these of the code in site/src/rules, for any move that finishes without a panic. They hold within one game, since starting over clears the cake, the score and the album. That each control applies the right rule, and that the page shows the result, is only tested.

- **The weights add up.** That holds for the pieces and what's been eaten, and also for the pieces, the score and this year's helping. That a piece's weight fits its size is only tested.
- **She objects only beyond the tolerance.** A cake that's handed back passes exactly when no flaw that was measured on it is over that year's tolerance. Otherwise she names the largest. Finding the flaws, measuring them and pointing to the right place are only tested.
- **The same pieces come back each year,** with the same shapes, places and weights, stuck together. Handing the cake back doesn't change it, and nothing can until the next year starts.
- **A portion is eaten exactly when it's allowed,** which is before the cake is handed back, outside a rehearsal, and within the limits on portions. The cake is never all gone. Which pieces the knife takes is only tested.
- **A push moves just one chunk,** which is a group of pieces that are stuck together. The other chunks stay where they lie, and no piece gains or loses any cake. That the chunk goes where you push it, with its pieces still together and unstretched, is only tested.
- **Undo only moves pieces.** It works only while the cake is being mended, and leaves the same pieces in the same chunks. Which pushes it remembers, and that the pieces go back to where they last were, are only tested.
- **Passing adds the year's helping to the score,** and being caught adds nothing. Nothing eaten comes back, the score never falls, and being caught is final.
- **The album gains exactly the cake that passed,** and never loses or changes one.
- **A rehearsal changes nothing real until it's done for real.** No other move in one changes the real cake, the score or the album, and the cake can't be handed back. Putting it back leaves exactly the pieces, places and weights that you had.
- **Doing it for real gives exactly the rehearsed cake,** which can then be handed back at the same tolerance.
- **Rehearsals are rationed as the rules say.** One starts exactly when the portion could be eaten, none is under way and one is left. That spends one, and only a new year restores the count. Another portion is lifted out exactly when it's within the limits on portions.
- **Each view is as wide as the rules say.** Only the arithmetic from a spot in the picture to a place on the table is proved. Which view is in use, centering it on the cake, and what a press cuts or takes hold of are only tested.
- **The scroll that's worked out for her visit shows the place that's asked for,** and the whole picture if it fits. That the page asks for her flaw, and scrolls there, is only tested.

Three things are proved of the page itself.

- **Only five short functions save anything.** There's one each for the game, the best score, Hints, Sound and Closer. That each saves only its own part, and the game only by the rules, is only tested.
- **A move is refused if it was meant for a different game than the one it's applied to.** That's how a tab that has missed another's change only catches up. That the page compares the game on screen with the newest saved one is only tested.
- **Switching views makes no move in the game.** That it leaves the measurements and Undo alone is only tested.

A saved game is checked each time that it's read. A new game starts if its weights don't add up, its helping or its rehearsal is too large, its rehearsal wasn't counted, or it's caught for a flaw within the tolerance.

## What's only tested

`stet test` runs the tests, which need Chromium too. Besides what's called only tested above, they check these things.

- A flaw that she finds is really there to see.
  - On generated cakes, a second measurement that shares only basic geometry with hers has to confirm each flaw's kind, place and size. It confirms nothing on a sound rim, an unbroken line or a whole cherry. Both follow the rules above, so it can't show that those are fair.
  - Her largest flaw of each kind is short of the true one by no more than 1 mm for a notch, 0.5 mm for a cherry, or rounding for the icing.
  - With nothing eaten, no flaw is larger than the pieces were moved.
  - Where two or three seams cross on a line, a break is no larger than the step to where the line goes on, unless it's at a stray tip. A line that stops just beyond an old seam is still a break.
  - Where a cut has shaved a bend in the icing, the break is no longer than the stretch where none of the painted line is left.
  - Some sizes were worked out by hand, and the canvas has the icing and the cherries where she looks for them.
- A piece's weight is within a gram of what its size says, and pieces never overlap or leave the table.
- The first year goes as it's shown above, and the game can be won, as a replay of 14 years shows.
- Her verdict is the one that the hints gave, even if the cake is handed back in the middle of a drag.
- Putting a rehearsal back returns the knife and the real pushes, and a double click only starts or ends one.
- The page follows the rules for the close view, the pointer and the screen. Those for the screen are tried at many sizes, with a mouse and with touch.
- The page's figures and some of the canvas's pixels are right after dragging, touch, keys, Undo and a reload. They're also right in a second tab, including one that has missed a change.

How it looks was checked by eye. The sounds run in the tests, but nobody has listened to them.

## Known limits

- One key press or Turn can, rarely, throw a thin piece about 40 mm through its neighbor. Undo takes it back.
- Where several seams meet within a few millimeters, she can still, rarely, count a break in icing that looks joined.
- She measures each piece by itself, so an old seam within a few millimeters of a flaw can make it count for less. With a seam aimed at the flaw, a notch of 7.6 mm became 5.2, a half cherry of 7.3 mm became 3.8, and a break of 23.7 mm became 3.5.
- A reload restores your own scroll position, even if that hides her ring.
- If two tabs save within a few milliseconds, one tab's move can be lost. A browser that's killed can lose its last minute of moves. If storage is full, the page says so and the game goes on, but a reload loses the moves since it filled. A rehearsal that was never saved, for any of these reasons, is given back by a reload.
- The page doesn't tell you when it has replaced a damaged save with a new game. The shapes and places of a saved game's pieces are taken on trust.
- Stet's pages are experimental. The game has only been tried in Chromium, where touch was emulated.

## The code

- site/src/rules has the geometry, the cake, the inspection, the game with its moves and Undo, and the picture's frame. It has no vars or views. Her three kinds of flaw are in notches.stet, cherries.stet and breaks.stet.
- site/src/picture draws on the canvas.
- site/src has the state (play, best, aim, mend, rehearsal, visit, readings, hints, closer), the input (pointer, keys) and the views.
- The page tests share player.tests, which works in millimeters on the table, and screen.tests, which works in spots on the screen.
- The second measurement is rules/surveyor.tests. It and the tests' other slow models have to stay apart from the code that they check.

The page uses Stet's look, icons, dialog, shortcuts and storage, and leaves out four other parts. extra/undo can't show a step without giving it up, and a step has to stay if the game refuses the move. extra/gestures pans and zooms a whole picture, and can't turn anything. extra/zoomable takes drags and the arrows for panning, and would enlarge the words too. extra/data_table isn't needed, since the ledger is four fixed figures and the album is a row of pictures.
