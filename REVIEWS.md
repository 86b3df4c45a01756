# Reviews

## 2027-01-09, at 4e1bf97

I played the built page in Chromium, by mouse and keys: both views, a rehearsal, a reload during her inspection, two tabs, a save cut short, full storage, and the phone's first screen in each year of the winning game. Through the rules, about 9,000 random moves kept the weights, the real cake in a rehearsal and each year's pieces, read back as saved, and gave no panic or overlap. I also measured how far some 630,000 key presses moved a piece. I didn't measure flaws independently of her, or try a killed browser, touch drags, a real phone or other browsers.

Places are in millimeters from the plate's middle, with y pointing down. Each case starts on a new player's cake.

### Bugs

1. **A press on a piece's cut side can take hold of the other piece,** in either view.
   - **Input:** draw a level 10 mm strip from (-60, 0) to (60, 0), eat it, and switch Closer on. The upper half's pale cut side fills the gap from y = -5 to 4, a band 46 pixels tall in a 1400 by 900 window. Press on it at (-30, 2), and drag 10 mm right.
   - **Right answer:** the upper half moves. README.md says "What's under the pointer is what you cut or take hold of", and the ticket has that as a must.
   - **What it did:** the lower half moved 10 mm, and the half under the pointer stayed. So it did at y = 1 and 3.5, while -1 and -3 took the upper half.
2. **One small step can throw a thin piece about 40 mm, through its neighbor.** It's rare (12 of those key presses moved a piece over 5 mm), and Undo takes it back.
   - **Input:** eat an upright 16 mm strip at x = 80 (121 g), and a 10 mm one at x = -80 (76 g). Drag the left end piece from (-92, 0) to (130, 0), and press the left arrow nine times.
   - **Right answer:** the ninth press moves it 1 mm, like the first eight. It's still 14 mm from the nearest cake, so there's nothing to settle against.
   - **What it did:** it jumped 41 mm, from x = 114…129 to 73…88, to the far side of the right end piece.
   - **With no drag at all:** hand back `champion.mended_in(13)` and go on to year 14. Eat upright strips of 14 mm at x = 9 (55 g) and 13 mm at x = -10 (47 g). Choose the middle slice, and click Turn right once. It should turn 1° where it lies. It went from x = -3.5…2 to 33…39, outside the right-hand piece.
3. **With Closer off, a line that starts or ends near or past the picture's edge isn't cut where it was drawn.** The preview does show the wrong line before you eat.
   - **Input:** drag a 10 mm strip from (-139, -60) to (-99, -20), which is all inside the picture. Or drag from (-60, -60) to (180, 60), overshooting the edge.
   - **Right answer:** 105 g and 122 g, which shorter drags along the same lines give. The ticket says that what's under the pointer is what's cut "in either view".
   - **What it did:** 98 g and 125 g, on lines that were swung by about 5°. The first line is about 8 mm out halfway across the cake.

### For the owner to decide

README.md names these gaps. I tried each.

- **The close view can hide every ring.** Eat the starting strip, close the gap, press E twice and switch Closer on. The hints read 7.1 and 6.8 mm in red, with no ring in the picture and nothing to say where they are. Handed back, it's caught. Should the picture's edge point to a ring that's out of sight?
- **A damaged save starts a new game without a word.** A year 9 save that was cut short opened as year 1, and its 1,105 g didn't count as a best score. The old text is kept under `game.unread`. Should the page say what happened?
- **With storage full, a reload loses the moves since it filled.** Year 10 went back to year 9, before her verdict. The page does warn that it couldn't save. Is that enough?
- **Of two moves that two tabs make at once, one is dropped,** as it was in four tries of four. The tabs then agreed, and one player is unlikely to do this.

I left the slanted seam, the stray tip of icing and the old seam beside a flaw, which are settled as rules.

## 2027-01-09, at fcb98ac

I looked where the review above didn't. Through the rules, a search played 67 games on many recipes, for up to 34 years, and I measured the icing of their 13,759 cakes by pairing its ends in my own way, and looked for holes in the 1,816 that would pass. I looked at pictures of twelve cakes on which we differed widely. She missed no hole, and the six that she passed against my measure seemed fair. On the built page in Chromium, I tried emulated touch drags on phones and tablets, two fingers, keys behind dialogs, a held Enter, a double click with reduced motion, a year 33 save of 860 KB, a win and its best score, and a killed browser. I didn't measure cherries independently, or try a real device or other browsers.

Places are as above, and each case starts on a new player's cake.

### Bugs

1. **Where two seams cross, she can catch you for a break of "30+ mm" in icing that's joined.** That ends the game, and with Hints off nothing warns of it.
   - **Input:** press the left arrow 5 times and `[` 6 times, and eat (51 g). Press left 4 times, hand it back, and go on to year 2. Draw a 5 mm strip from (-60, 51) to (60, 51), and eat it (53 g). Press down 5 times and right twice, and hand it back.
   - **Right answer:** it passes. At the place that she rings, (-7, 53.5), the line's two ends are 0.1 mm apart, and it runs on unbroken under her own glass. Every flaw elsewhere is within that year's 5.5 mm. SPEC.md says that she "objects only to a visible flaw beyond the stated tolerance". This is no stray tip or slanted seam, and README.md's rule on old seams only lets a flaw count for less.
   - **What it did:** the last 1 mm press took Icing from 4.5 mm to 30+ mm. Then: "Caught in year 2. She's pointing at a break in the icing that measures 30+ mm."
   - **Another:** eat an upright 10 mm strip at x = 22, close it with 10 lefts, and pass. Eat a level 5 mm strip at y = 37, and press down 5 times and left once. Icing goes from 3.4 mm to 30+ mm, for ends that are 0.5 mm apart. The search also met it unprompted, as 28.2 mm on an unbroken line in year 5 of recipe 3084.
2. **On an upright touch tablet, the picture jumps up and down during a drag, and throws the piece about 24 mm off the finger's path,** in either view.
   - **Input:** at 820 by 1180 with a touch screen, eat the starting strip. Put a finger on (50, 0), and slide it straight left by 10 mm, in ten even moves.
   - **Right answer:** the gap closes, and the hints read 0.0, 3.5 and 0.0 mm, as they do on a phone or with a mouse. The ticket says that the pieces follow the pointer, and that the close view holds still while you mend.
   - **What it did:** the picture jumped 34 pixels at each move, and the piece ended 23.5 mm lower than it began. The hints read 23.5, 27.1 and 4.0 mm, and handed back, it was caught. With Closer on, it ended 11.8 mm lower. Where it ends depends on the last move: drags of 10, 20 and 30 moves went wrong, and those of 5, 9 and 15 closed the gap.
   - **Where:** also at 768 by 1024, 800 by 1280, 810 by 1080 and 834 by 1194. It didn't happen with touch at 1024 wide or more. Readings of 10 mm and over took two lines on those screens, so it may differ with other fonts.

### For the owner to decide

- **On a short screen, she points out of sight.** At 667 by 375, reaching "Hand it back" scrolls the whole picture off the screen, and it stays off through her inspection and verdict. At 390 by 664, the top quarter is off. You can scroll back up. Should handing it back bring the cake into view?
- **A killed browser can give back a bite and a rehearsal,** as README.md says. Killed half a second after "Do it for real", it reopened with a whole cake and three rehearsals, without a word. Killed after 8 seconds, it kept both. Is that acceptable?
