# Reviews

## 2027-01-08, of 3cc4111 (after Dig in)

### Bugs, worst first

**1. In a narrow, low window, a beetle's card covers Dig in and Undo.**
- Input: at 480 by 320, press `E` and `D`, wait 15 seconds, and press `B` and `C`. Pause when the card says "Lost, and taking a new bearing".
- Right answer: nothing overlaps. The ticket says that Dig in "fits in windows from 320 pixels wide, with nothing overlapping".
- What it did: the card grows down over the button. At 480 by 280 it's 182 pixels high, and hides Dig in, Undo and part of the count of heaps, so a click on Dig in hits the card. It overlapped Dig in at every size tried up to 480 by 320, and at 500 by 280 and 559 by 260, but at none that's 568 wide or 340 high. The card's height goes by its words, so the buttons come and go as the beetle changes what it's doing.

**2. In a window of a phone's width that's at most 440 high, the card runs off the screen.** Half of a split screen is about that size.
- Input: at 360 by 400, press `B`, on either plain.
- Right answer: the card's words and its "Stop following" button are on the screen, as they are at 360 by 441.
- What it did: the words spill out of the card, and the button lies from x = 364 to 390, where it can't be seen or tapped. At 320 by 400 the words are cut off too ("Shap", "of dun"). At 390 and 412 wide the button is partly off the screen. "Show all" still stops following.

**3. Near the grass, a drop in the engraving joins a heap that it wasn't on, or doesn't join one that it lands on.** This is a small one. Places are in units from the middle, and at 660 by 472, (95, 0) is the pixel (520, 236).
- Input A: press `E`, tap (79, 0), press `G`, and tap the bare sand at (95, 0).
- Input B: press `E` and `P`, tap (77, 0) five times, press `G`, and tap (95, 0).
- Right answer: README.md has dung join a heap "if it's within that heap's radius, or within 9 units of its center". Measured from the tap, both inputs make a new gold heap. Measured from where the dung comes down, which is (87.5, 0), both join the blue one.
- What it did: A joined the blue heap, 16 units from the tap, so a drop was spent and no gold heap came of it. B made a gold heap on top of the blue one, 10.5 units from its center, though its radius is 12. So neither reading fits both.

### For the owner to decide

Each of these was tried, and may be deliberate.
- **Holding `D` or `T` spends all eight heaps** in one pile, in eight repeats of the key. With the Dung tool, holding `H` spent four, and Help calls that key "Hold to drag". Undo gets them back, one press each. Should these keys not repeat in the engraving?
- **"No heaps left" doesn't show on many phones,** since the engraving has no hint at all there: 320 by 568, 375 by 667, 800 by 360 and 844 by 390. It does show at 390 by 800. The count still says "0 of 8 heaps left".
- **Reloading loses the engraving, with no question asked.** Help says so. Should the browser ask first, once a heap has been dropped?
- **A saved picture can lack the moon.** At 960 by 540, drag the moon to the pixel (60, 270) and press `S`. It's in the window, but not in the file.
- **Dig in throws a thief that's in a fight,** though the ticket has beetles with no ball "go on with whatever they were doing". README.md gives the reason.
- **If the worker won't load, the page freezes** while night falls. That took 1.6 seconds here, and then the night opened.

### What was tried, and held

- Twelve random sessions of 40 moves on a full engraving, at 10 to 140 steps a second, with drops, Undo, jolts, spins, clouds and Dig in, which also came during fights. The dung added up, no ball had two owners, and each ball that was dug in had its seedling in its very place within 2.8 seconds. In the end all the dung was buried, with as many seedlings as balls.
- Four hours of the night. The dung added up, the herd kept dropping, and the tracks and seedlings didn't pile up.
- Saving at a pixel ratio of 3, between quick presses of `U` and `E`, and just before the GPU was lost.
- Keys while Help is open, Enter held down on Undo, and clicks on disabled buttons over the sand. None did anything unasked.
- The engraving's layout at 360 sizes from 320 by 240 to 1,024 by 701, with and without a card. Only the card overlapped anything.

All of this was in Chromium on a software GPU, or in tests that aren't committed.
