# Rolling by the Stars

This is a small world in the browser, for watching how dung beetles steer by the sky, and for drawing with their tracks.

You look down on a round plain at night, with the sky spread around its horizon. 2,400 beetles fly to fresh heaps, shape balls, and roll them away by holding a steady angle to the lights. The blue ones mostly trust the stars, and the gold ones the moon, so when you move the sky you bend their tracks. In the **night**, a herd drops the dung, tracks and seedlings fade in about a minute, and a sky that's left alone has moods of its own. In the **engraving**, a second plain, only you drop dung and nothing fades.

## Run it, and make a first engraving

You need Stet, and a browser that has WebGPU. In this folder, run:

    stet run

1. Open http://127.0.0.1:8080, and wait until "Night is falling…" has gone.
2. Press `E` to go to the engraving, which is bare sand.
3. Press `D` to drop a heap in the middle. Beetles fly in, and a blue sunburst starts to grow.
4. After 15 seconds, press the right arrow twice. The stars spin, and the rays curl.
5. After 10 more seconds, press `K` to dig in. Every ball is buried where it is.
6. Give the seedlings 10 seconds to come up, and press `S`. The browser saves the picture as `rolling-by-the-stars.png`.

There's more to try:

- With **Sky**, drag the stars slowly for pinwheels or suddenly for hooks, or flick them for spirals. You can also drag the moon, even down behind the horizon.
- With **Clouds**, wipe over a light to hide it from everyone, or over the plain to blind those below. A cloud at the window's edge hides a light beyond it. A confused beetle climbs on its ball to take a new bearing, and that's when thieves strike.
- With **Dung**, tap the sand to drop a heap. In the engraving, `G` chooses whether it suits blue beetles or gold, and `U` undoes it.
- With **Follow**, tap a beetle to see its card, whose dial shows the sky that it remembers and the sky that it sees. Scroll or pinch to zoom.

Press `?` for all the keys. Every tool works without a mouse: Shift and the arrows move a pointer, `T` taps with it, one press of `H` takes hold, and the next lets go. `D`, `T`, `H`, `P`, `F`, `E`, `G`, `K`, `U` and `S` don't repeat while they're held, so one press never spends more than one heap.

## What's proved, and what's only tested

`stet prove` checks the proofs. `stet test` runs the tests, which need Chromium and take about 20 minutes.

The world moves in small steps, at least one a frame unless it's paused, and the plain is 200 units across. The proofs are about that world, and not the page around it. So it's only tested that the page steps, drops, undoes, digs in and switches just when it should, never starts the plains afresh, and shows what the world holds. Nor do the proofs rule out a panic, since indexes and sums that aren't proved safe are checked at run time.

### The three rules of SPEC.md

These hold on both plains, before and after any Undo.

**1. A beetle steers from its remembered view of the sky, and never from its true position.** A beetle with no ball may find dung by smell, so long as it holds each course by the sky, but one with a ball never steers by smell. Its place does decide what it smells, whether there's a cloud over it, and whether it has reached the grass. A roller may dig for that reason, or because it's told to dig in.
- It's proved (`course.stet`, `beetle.stet`) that only its own steering turns or moves a beetle that's holding a course. Put down anywhere else, and seeing the same sky, it steers just the same. It sees the world's sky through the cloud over its own head. From shaping a ball until it digs or loses it, even in a fight, its memory is replaced only as it ends a dance, and then by exactly what it sees. A confused beetle doesn't push its ball on, even while shaping it, until it has danced.
- How and when it chooses a new course is only tested. One with no ball sniffs now and then, and turns roughly toward the smell. One with a new ball sets off at random, a thief takes up its victim's course, and a loser is thrown backward. A colony that's moved aside, heaps and all, makes the same choices. All that's proved of a choice is that the beetle sets off from where it was, or within 1.5 units if it lunges at a ball.
- Every angle and brightness is only tested, since the claims use the code's own formulas. That includes that a beetle walks the way it faces, and turns to line the sky up with its memory. `course.tests` checks that a still sky keeps rollers straight, the stars bend the blue and the moon the gold, a jolt of the stars stops the blue, and a cloud blinds just those below.

**2. Dung in heaps, balls and burrows always totals what was dropped.**
- That's proved (`dung.stet`, `colony.stet`), and so is that the tally's figures add up. Dropping, shaping and burying each move just the right amount, and touch no other heap or ball. Each heap has exactly one place, one that's used up is gone by the end of the step, and the beetles add no dung.
- Which heap a beetle takes from is only tested.

**3. A contested ball ends up with exactly one owner.**
- It's proved (`colony.stet`, `owners.stet`) that no two beetles ever hold the same ball. A beetle has one just when it's shaping, dancing on, rolling, defending or burying it. Only a beetle that's standing on its ball is attacked, and each fight has one defender and one thief. In the step after a fight's time is up, one of the two has that very ball and the other has none. Outside a fight, a ball stays whole with its owner until it's buried.
- It's only tested that a fight's time runs out, that the heavier beetle usually wins, at odds that go by weight, that thieves smell a dancer only from nearby, that under a still sky a stolen ball goes on away from its heap, and that confusion brings more thefts.

### Heaps and seedlings

**Dung joins a heap by its plain's rule, or else starts one.** If it's dropped more than 87.5 units from the middle, it comes down at 87.5, and only that place counts. In the night it joins the oldest heap whose center is within 9 units. In the engraving it's on a heap if it's within 9 units of the center or within the heap's radius, and it joins the nearest that it's on.
- It's proved (`world.stet`) that engraved dung which comes down on any heap is all added to one that it's on. Any other starts a heap just there, of the kind that was asked for.
- That it's the nearest is only tested, as are the night's rule and the formulas for a heap's radius and for moving a place in.

**A seedling comes up wherever a ball is buried.** It's proved that one is sown at that very place, in the same step. That there are no others, and that the night's last a minute, is only tested.

### The engraving

**Only the viewer decides what's engraved.** It has its own 2,400 beetles and its own tally, and reloading forgets it. There are eight drops of 8,000 g, counting those that join a heap. With none left, the Dung tool's hint says so, if the window has room for a hint.
- It's proved (`plains.stet`, `world.stet`) that it holds at most eight drops and exactly 8,000 g for each, that the count of heaps left agrees, and that the night's moods never reach its sky.
- It's only tested that it begins bare, that a new heap suits the kind that the switch shows, and that by itself its sky only lets a spin die away and clouds drift and clear.

**Nothing engraved is lost, except by Undo, which gives back exactly the earlier moment.** Tracks stay as bright as the night's are at ten seconds old, and seedlings never wither. Undo goes back to just before the latest heap fell, as often as there are heaps, and there's no redo.
- It's proved (`plains.stet`) that nothing else removes or alters a seedling or a finished piece of track. Each drop first keeps a copy of the whole engraving, down to its random numbers. No copy ever changes, and Undo brings back the latest.
- It's only tested that unfinished pieces of track are kept, how bright and green it's drawn, and that after Undo it goes on as if the heap had never fallen.

**Dig in buries each ball just where it is.** It works while paused, costs no heap, and isn't a step for Undo.
- It's proved (`owners.stet`, `course.stet`, `plains.stet`) that each beetle with a ball starts two and a half seconds of digging, unless it's digging already. That ends a fight: the defender keeps the ball, and the thief is thrown. No beetle is moved, and the other beetles, the heaps, the sky and what Undo goes back to are unchanged. A digger stays just where it is, with its ball, until its time is up, and in the next step its seedling is sown there. Only the page can order Dig in, and in the night or with no ball out it does nothing.
- It's only tested that the digging is over within three seconds, that the tracks get no longer, and that later balls are rolled away.

**The plain that isn't showing stands still, and comes back just as it was left.** It's proved (`plains.stet`) that nothing done to one plain changes the other, and that switching only swaps them. That the picture and the tally come back the same is only tested.

**Switching and Undo stop following, and let go of any drag.** Switching also shows the whole plain, and chooses the Dung tool for an engraving with no drops. Undo and Dig in keep the pace, the zoom, the tool and the switch, and Dig in keeps the followed beetle. This is only tested.

### Following a beetle

**A tap with the Follow tool, or `T`, follows the beetle that you see there.** A body comes first, even a thief's in a fight, and then a ball's owner. Among several it's the one whose middle is nearest. Anywhere else, which includes legs and wings, it's the nearest beetle with a ball.
- It's proved (`following.stet`) that where a frame has any body, the pick is a beetle whose body is there. Where it has only balls, the pick is listed as the owner of one, and elsewhere the frame picks none.
- It's only tested that a body's outline is what its shader paints, that each figure is listed under the right beetle, that the nearest is picked, and who's followed after a miss.

**`B` follows a beetle that has some way to go.** It picks the nearest to the middle of the view that has a ball, isn't burying it, and can roll it for ten seconds more, or else the nearest with a ball. It's proved that it picks from the first group unless that's empty. Who's in that group, and that it picks the nearest, are only tested.

**The end of a pinch doesn't lose the beetle.** The finger that's left has to move as far as a fresh press does to make a drag, and lifting it is never a tap. This is only tested, with emulated touches.

**The dial has no dots while its beetle rests underground.** It's proved that it's given no lights then, and otherwise just those that the beetle steers by.

### The picture and the page, which are only tested

- **A cloud that blinds beetles can be seen,** by moonlight or without, and tracks and beetles show through it. Where it takes over three quarters of the light it changes the sand's color by at least 40 out of 255, and where it takes under a quarter, by at most 20. In the sky it has a solid middle, and a fringe that changes the color by at least 25, unless it's thick and matches a bright glow behind it.
- **Nothing snaps.** At normal pace and 60 frames a second, a ball that's already shown grows by at most a tenth in a frame, and a beetle in the open moves at most its `size`. Only the picture is eased, and it catches up within a second. Which way a beetle faces isn't eased, and switching and Undo are clean cuts.
- **The tally is at most half a second behind.** It catches up at once on a pause, a switch, Undo or Dig in, and in the engraving on a drop and as the last ball goes down.
- **A saved picture is 1,600 pixels square, whatever the window and the zoom.** It has the whole plain with sky all around, and no words, buttons, pointer or ring around a followed beetle. It's 330 units wide, so a moon that's been dragged far out may be outside it. Saving changes neither plain.
- **Everything fits the window,** at the browser's usual font size. From 320 by 568 upright and 568 by 280 sideways, no words or buttons overlap, and the counts show wherever the tally does. From 320 by 280, a beetle's card is wholly on the screen with its words and button inside it, and covers no other words or buttons, nor the window's middle.
- **Both plains, and what can be undone, outlast the GPU.** While it's away, the page says "Waiting for the graphics to come back…" and can't save, and then it goes on where it was. Only a browser that never had a GPU is told that it needs WebGPU.
- **The page isn't frozen while night falls.** A worker gives the night a head start of 40 seconds. Meanwhile Help works and a tool can be chosen, but all else is ignored, so the night always opens on the same scene. If the worker won't load, the page does that work itself, and is frozen until it's done.

Everything else is only tested too, including doubt, the tracks, the weather and the controls. Shadows, the shapes of clouds and flowers, and the rings around dancers have only been looked at. The tests draw on a software GPU, and the page hasn't been run on a real one.

## Known limits

- With the browser's font raised, words and buttons can overlap in windows about 620 to 700 wide.
- Saving in the instant that the GPU crashes can give an empty picture.
- Turning a phone and back leaves the moon lower.
- `D` spends a heap while zoomed in on the sky, and so can a pinch with one finger on a button.
- Letter keys may do nothing on a Cyrillic layout.

## The code

The code is in site/src, and site/style.css names the four layouts. The world moves on the CPU, and the GPU only draws it. There are no images, since each shape is cut out by its shader.

| Subject | Where it is |
|-|-|
| The rules | `compass` and `beetle` steer, and `dung` keeps the ledger. `landing` says which of the `heaps` a drop joins, and `following` which beetle to follow. |
| For claims only | `course` and `owners` say what a step or Dig in may do, and `turns` helps to prove it. |
| The world | `world` steps `sky`, `clouds`, `weather`, `herd`, `colony`, `tracks` and `seedlings`, with help from `plain` and `chance`. `plains` has the night, the engraving and what can be undone. |
| The picture | It's in `draw/`, starting from `painter`. `picture` saves one, and `device` waits for the GPU. |
| The page's state | `stage` has the plains, `viewpoint` the `camera` and the followed beetle, and `handling` the tool and the `hand`. `frames` moves them on and draws. |
| Input | `commands` has the keys and Help, `pointer` the keyboard's pointer, and `mouse` the mouse and the `fingers`. |
| The views | `app` has the page, with its `controls`, the card in `closeup`, and the `tally`, which also says when it's fresh. |
| The tests | A module's own are beside it, and share `meddling.tests` and `strokes.tests`. The page's are in `page_tests/`, with a file for each subject, and share `page_tests/helpers/`. |

The page uses Stet's look, icons, dialog, tooltips, shortcuts, gestures and zoom buttons. It leaves out extra/zoomable's frame, which would magnify the canvas's pixels and take the drags that turn the sky. It also leaves out extra/undo, whose history keeps steps to redo and is private, so that the claims on Undo couldn't name its moments. The tally is four labeled figures and not a table, so it's a plain list.
