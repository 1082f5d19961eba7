# Reviews

## 2027-01-08, of 3cc4111 (after Dig in)

### Bugs, worst first

**1. In a narrow, low window, a beetle's card covers Dig in and Undo.**
- Input: at 480 by 320, press `E` and `D`, wait 15 seconds, and press `B` and `C`. Pause when the card says "Lost, and taking a new bearing".
- Right answer: nothing overlaps. The ticket says that Dig in "fits in windows from 320 pixels wide, with nothing overlapping".
- What it did: the card grows down over the button. At 480 by 280 it's 182 pixels high, and hides Dig in, Undo and part of the count of heaps, so a click on Dig in hits the card. It overlapped Dig in at every size tried up to 480 by 320, and at 500 by 280 and 559 by 260, but at none that's 568 wide or 340 high. The card's height goes by its words, so the buttons come and go as the beetle changes what it's doing.

**2. In a window of a phone's width that's at most 440 high, the card runs off the screen.** Half of a split screen is about that size.
- Input: at 360 by 400, press `B`, on either plain.
- Right answer: the card's words and its "Stop following" button are on the screen, as they are at 360 by 441.
- What it did: the words spill out of the card, and the button lies from x = 364 to 390, where it can't be seen or tapped. At 320 by 400 the words are cut off too ("Shap", "of dun"). At 390 and 412 wide the button is partly off the screen. "Show all" still stops following.

**3. Near the grass, a drop in the engraving joins a heap that it wasn't on, or doesn't join one that it lands on.** This is a small one. Places are in units from the middle, and at 660 by 472, (95, 0) is the pixel (520, 236).
- Input A: press `E`, tap (79, 0), press `G`, and tap the bare sand at (95, 0).
- Input B: press `E` and `P`, tap (77, 0) five times, press `G`, and tap (95, 0).
- Right answer: README.md has dung join a heap "if it's within that heap's radius, or within 9 units of its center". Measured from the tap, both inputs make a new gold heap. Measured from where the dung comes down, which is (87.5, 0), both join the blue one.
- What it did: A joined the blue heap, 16 units from the tap, so a drop was spent and no gold heap came of it. B made a gold heap on top of the blue one, 10.5 units from its center, though its radius is 12. So neither reading fits both.

### For the owner to decide

Each of these was tried, and may be deliberate.
- **Holding `D` or `T` spends all eight heaps** in one pile, in eight repeats of the key. With the Dung tool, holding `H` spent four, and Help calls that key "Hold to drag". Undo gets them back, one press each. Should these keys not repeat in the engraving?
- **"No heaps left" doesn't show on many phones,** since the engraving has no hint at all there: 320 by 568, 375 by 667, 800 by 360 and 844 by 390. It does show at 390 by 800. The count still says "0 of 8 heaps left".
- **Reloading loses the engraving, with no question asked.** Help says so. Should the browser ask first, once a heap has been dropped?
- **A saved picture can lack the moon.** At 960 by 540, drag the moon to the pixel (60, 270) and press `S`. It's in the window, but not in the file.
- **Dig in throws a thief that's in a fight,** though the ticket has beetles with no ball "go on with whatever they were doing". README.md gives the reason.
- **If the worker won't load, the page freezes** while night falls. That took 1.6 seconds here, and then the night opened.

### What was tried, and held

- Twelve random sessions of 40 moves on a full engraving, at 10 to 140 steps a second, with drops, Undo, jolts, spins, clouds and Dig in, which also came during fights. The dung added up, no ball had two owners, and each ball that was dug in had its seedling in its very place within 2.8 seconds. In the end all the dung was buried, with as many seedlings as balls.
- Four hours of the night. The dung added up, the herd kept dropping, and the tracks and seedlings didn't pile up.
- Saving at a pixel ratio of 3, between quick presses of `U` and `E`, and just before the GPU was lost.
- Keys while Help is open, Enter held down on Undo, and clicks on disabled buttons over the sand. None did anything unasked.
- The engraving's layout at 360 sizes from 320 by 240 to 1,024 by 701, with and without a card. Only the card overlapped anything.

All of this was in Chromium on a software GPU, or in tests that aren't committed.

## 2027-01-08, of 9d965c9 (a second look at the same code)

This one ran the built site in Chromium, with the browser's own mouse, touch and key events. It didn't try the bugs above again.

### Bugs, worst first

**1. A tap right on a rolling beetle often follows another beetle.**
- Input: at 660 by 472, pause on the night's first frame, and choose Follow. Scroll all the way in at the pixel (410, 233). Click (421, 246), the middle of the one large blue beetle, which nothing covers. It's beetle 2219 of `stage.opening_scene()`, and is drawn at (40.4, -1.0).
- Right answer: the card of that blue beetle, which has 35 g. The hint says "Tap a beetle to follow it".
- What it did: it followed a gold beetle with 39 g, whose body is about 80 pixels away. In that scene, a tap on the middle of a roller's drawn body picks another beetle for 244 of the 876 rollers. It isn't only in crowds: 51 of 581 go wrong where no other beetle's body is within a unit, and the tap isn't on the picked one's ball. Those counts are from `Colony.tapped_at`, given the places that `Figures` draws.

**2. With the Follow tool, the end of a pinch stops following.**
- Input: at 390 by 800 with a touch screen, choose Follow and follow a beetle. Pinch to zoom in. Lift one finger, let the other slip by one pixel, and lift it too.
- Right answer: it goes on following. It does when both fingers lift at once, and with the Sky tool even if one slips. A finger has to move farther than a pixel to make a drag at any other time.
- What it did: the card closed, and the beetle was lost. On a phone, Follow is the only way to pick a beetle, and a pinch is how Help says to zoom.

**3. With the browser's font size raised, words and buttons overlap in windows about 620 to 700 wide.**
- Input A: set Chromium's font size to 24 ("Very large"), and open the page at 640 by 360.
- Input B: at that font size and 660 by 472, press `E` and `D`, wait eight seconds, and press `B`.
- Right answer: nothing overlaps, as at the usual size of 16. The engraving's ticket has everything fit "in windows from 320 pixels wide, with nothing overlapping".
- What it did: in A the hint has one word to a line, and runs through the title and off the top of the screen. In B the card overlaps Blue, Gold, the count of heaps and Undo. Of 17 sizes tried, six had an overlap at 24, and one (621 by 441, with input B) at 20.

**4. Saving just as the GPU is lost downloads an empty picture, with no warning.** This is a small one, since the gap is short.
- Input: press `E` and `D`. Crash the GPU's process, with `Browser.crashGpuProcess` in the DevTools protocol, and press `S` at once.
- Right answer: the picture, or no file. README.md says that "Saving is disabled while the graphics are away".
- What it did: both times, it downloaded a PNG of 1,600 by 1,600 in which every pixel is transparent. Someone who trusts that file and reloads has lost the engraving. `S` half a second after the crash saved nothing, and `S` just before it saved the picture.

### For the owner to decide

Each of these was tried, and may be deliberate.
- **Turning a phone and turning it back moves the moon for good,** even in a paused engraving. After 800 by 390, 390 by 800 and 800 by 390, it has sunk from (-128, -38) to (-109, -32), onto the horizon. Its bearing is the same, so no track bends. Should it go back?
- **`D` spends a heap while the view is zoomed in on the sky,** and the heap falls out of sight. A tap there drops nothing.
- **A pinch with one finger on a button spends a heap,** with the Dung tool, where the other finger lifts.
- **In the night, dung that's dropped on one heap can join its neighbor.** With heaps at (0, 0) and (10, 0), a drop at (8, 0) is on the second, and goes to the first. In the engraving it goes to the second. This was seen in a test, and not on the page.
- **The letter keys do nothing on a Cyrillic layout.** Only `D` was tried. Caps Lock is fine.

### What was tried, and held

- One sunburst at 10, 60, 144 and 240 steps a second. At each, the heap was gone in 25 seconds with about 900 balls out, all within 49 units. All 8,000 g were buried in two minutes, and blue beetles buried 88 to 90% of the balls.
- Memory, over three rounds of eight heaps and eight Undos, 12 saves and 60 switches. A full engraving takes about 52 MB, which Undo gives back. Twelve saves made twelve files, and the GPU's buffers didn't pile up.
- A real crash of the GPU's process. The page waited, and went on with the same engraving. After a second crash, Chromium gave it no GPU in the 25 seconds that were tried, and the page went on saying that it was waiting.
- Help opened in the middle of a drag, a click on its backdrop, a release outside the window, the right and middle buttons, three fingers and a canceled touch. None left a drag stuck, or dropped a heap unasked.
- Keys after the focused button was disabled or removed, Ctrl and Alt with a letter, and Enter held on Save picture.
- 1,200 drops in the night, whose tally of over ten million grams adds up and fits at 320 by 568, and windows of 1 by 1 and 3,440 by 700.

It was all on a software GPU, or in tests that aren't committed. The touches were emulated, and most runs used a clock that the script drove.
