# Reviews

## 2027-01-09, at 4e1bf97

I played the built page in Chromium, by mouse and keys: both views, a rehearsal, a reload during her inspection, two tabs, a save cut short, full storage, and the phone's first screen in each year of the winning game. Through the rules, about 9,000 random moves kept the weights, the real cake in a rehearsal and each year's pieces, read back as saved, and gave no panic or overlap. I also measured how far some 630,000 key presses moved a piece. I didn't measure flaws independently of her, or try a killed browser, touch drags, a real phone or other browsers.

Places are in millimeters from the plate's middle, with y pointing down. Each case starts on a new player's cake.

### Bugs

1. **A press on a piece's cut side can take hold of the other piece,** in either view.
   - **Input:** draw a level 10 mm strip from (-60, 0) to (60, 0), eat it, and switch Closer on. The upper half's pale cut side fills the gap from y = -5 to 4, a band 46 pixels tall in a 1400 by 900 window. Press on it at (-30, 2), and drag 10 mm right.
   - **Right answer:** the upper half moves. README.md says "What's under the pointer is what you cut or take hold of", and the ticket has that as a must.
   - **What it did:** the lower half moved 10 mm, and the half under the pointer stayed. So it did at y = 1 and 3.5, while -1 and -3 took the upper half.
2. **One small step can throw a thin piece about 40 mm, through its neighbor.** It's rare (12 of those key presses moved a piece over 5 mm), and Undo takes it back.
   - **Input:** eat an upright 16 mm strip at x = 80 (121 g), and a 10 mm one at x = -80 (76 g). Drag the left end piece from (-92, 0) to (130, 0), and press the left arrow nine times.
   - **Right answer:** the ninth press moves it 1 mm, like the first eight. It's still 14 mm from the nearest cake, so there's nothing to settle against.
   - **What it did:** it jumped 41 mm, from x = 114…129 to 73…88, to the far side of the right end piece.
   - **With no drag at all:** hand back `champion.mended_in(13)` and go on to year 14. Eat upright strips of 14 mm at x = 9 (55 g) and 13 mm at x = -10 (47 g). Choose the middle slice, and click Turn right once. It should turn 1° where it lies. It went from x = -3.5…2 to 33…39, outside the right-hand piece.
3. **With Closer off, a line that starts or ends near or past the picture's edge isn't cut where it was drawn.** The preview does show the wrong line before you eat.
   - **Input:** drag a 10 mm strip from (-139, -60) to (-99, -20), which is all inside the picture. Or drag from (-60, -60) to (180, 60), overshooting the edge.
   - **Right answer:** 105 g and 122 g, which shorter drags along the same lines give. The ticket says that what's under the pointer is what's cut "in either view".
   - **What it did:** 98 g and 125 g, on lines that were swung by about 5°. The first line is about 8 mm out halfway across the cake.

### For the owner to decide

README.md names these gaps. I tried each.

- **The close view can hide every ring.** Eat the starting strip, close the gap, press E twice and switch Closer on. The hints read 7.1 and 6.8 mm in red, with no ring in the picture and nothing to say where they are. Handed back, it's caught. Should the picture's edge point to a ring that's out of sight?
- **A damaged save starts a new game without a word.** A year 9 save that was cut short opened as year 1, and its 1,105 g didn't count as a best score. The old text is kept under `game.unread`. Should the page say what happened?
- **With storage full, a reload loses the moves since it filled.** Year 10 went back to year 9, before her verdict. The page does warn that it couldn't save. Is that enough?
- **Of two moves that two tabs make at once, one is dropped,** as it was in four tries of four. The tabs then agreed, and one player is unlikely to do this.

I left the slanted seam, the stray tip of icing and the old seam beside a flaw, which are settled as rules.
