# Rolling by the Stars

A round plain at night, seen from above, with the sky spread all around its horizon. 2,400 dung beetles fly to fresh heaps, shape balls, and roll them away by holding a steady angle to the lights. The blue ones mostly trust the stars, and the gold ones the moon. Their tracks engrave sunbursts in the sand, and a seedling comes up wherever a ball is buried. Both fade in about a minute.

- **Turn the stars** by dragging: slowly for pinwheels, suddenly for hooks, or with a flick for spirals.
- **Move the moon,** or pull it down behind the horizon.
- **Wipe clouds** over a light, which hides it from everyone, or over the plain, which blinds those below. A light that's outside the window is hidden by a cloud at the edge. A confused beetle climbs on its ball to take a new bearing, and that's when thieves strike.
- **Drop dung,** zoom in, or **follow one beetle,** with a dial of the sky that it remembers and the sky that it sees.
- **Engrave** (`E`) on a second plain, where nothing fades and only you drop dung. You get eight heaps, each for the blue beetles or the gold (`G`), and can **undo** them (`U`). **Dig in** (`K`) finishes a figure, by having every ball buried where it is.
- **Save a picture** (`S`) of either plain.

Left alone, the night's sky goes through moods of its own. Press `?` for the keys. `D`, `T`, `H`, `P`, `F`, `E`, `G`, `K`, `U` and `S` don't repeat while they're held, so one press never spends more than one heap. Every tool works without a mouse: Shift and the arrows move a pointer, `T` taps with it, one press of `H` takes hold, and the next lets go.

    stet run      # serves it at http://127.0.0.1:8080, for a browser that has WebGPU
    stet prove
    stet test

## Its rules

The world moves in small steps, at least one a frame unless it's paused. Distances are in units, and the plain is 200 across.

The proofs are about the world: what a step, a drop, Undo, Dig in or a switch of plains does to it. They don't cover the page around it. So for every rule below, it's only tested that the page does those things just when it should, that it never starts the plains afresh, and that it draws and prints what the world holds. Nor do the proofs rule out a panic, since indexes and sums that aren't proved safe are checked at run time.

**Dung in heaps, balls and burrows always totals what was dropped.**
- Proved (`dung.stet`, `colony.stet`): that total always holds, and the tally's figures add up. All the dung is kept in one ledger. Dropping, shaping and burying each move just the amount that they should, and leave every other heap and ball as it was. Each heap has exactly one place, and a heap that's used up is gone by the end of the step. The beetles add no dung.
- Only tested: where a drop lands in the night, which heap it joins there, and which heap a beetle takes from.

**A contested ball ends up with exactly one owner.**
- Proved (`colony.stet`, `owners.stet`): no two beetles ever hold the same ball. A beetle has a ball just when it's shaping, dancing on, rolling, defending or burying one. Only a beetle that's standing on its ball is attacked, and each fight has one defender and one thief. Once a fight's time is up, it ends in the next step, and one of the two has that very ball while the other has none. Dig in ends it sooner, and the defender keeps the ball. Outside a fight, a ball stays whole with its owner until it's buried.
- Only tested: that the heavier beetle usually wins, at odds that go by weight, that a fight's time does run out, that thieves smell a dancer only from nearby, that under a still sky a stolen ball goes on away from its heap, and that confusion brings more thefts.

**A beetle steers from its remembered view of the sky, and never from its true position.** A beetle with no ball may find dung by smell, so long as it holds each course by the sky, and a beetle with a ball never steers by smell. A roller may dig because it has reached the grass, or has been told to dig in. Where a beetle is does decide what it smells, and whether there's a cloud over it.
- Proved, of every beetle that's holding a course (`course.stet`, `beetle.stet`):
  - Only its own steering turns or moves it. Put down anywhere else, and seeing the same sky, it steers just the same.
  - It sees the world's sky through the cloud that's over its own head.
  - From shaping a ball until it digs or loses it, its memory is replaced only as it ends a dance, and then by exactly what it sees. So it keeps that memory through a fight.
  - A confused beetle doesn't push its ball on, even one that it's still shaping, until it has danced.
- Only tested: how a beetle chooses a new course, and how often. One with no ball sniffs now and then, and turns roughly toward the smell. One with a new ball sets off at random, a thief takes up its victim's course, and a loser is thrown backward. A colony that's moved aside, heaps and all, makes the same choices. All that's proved of a choice is that the beetle sets off from where it was, or within 1.5 units of there if it's a thief that lunges at a ball.
- Only tested: every angle and brightness, since the claims use the code's own formulas for the sky, the clouds and the compass. That includes that a beetle walks the way it faces, and that its turn brings the sky back into line with its memory. `course.tests` checks each roller of a whole colony, against angles worked out by hand. A still sky keeps it straight, the stars bend the blue courses and tracks, and the moon bends the gold courses. A jolt of the stars stops the blue beetles, and a cloud over the plain blinds just those below.

**Wherever beetles are blinded by a cloud, the viewer can see that cloud.** Where one takes over three quarters of the light it's plain to see, by moonlight or without, and on the plain tracks and beetles show through it. Where it takes under a quarter it's thin or absent. This is only tested, on generated clouds (`draw/vapor.tests`) and in the picture. Out of 255, it changes the sand's color by at least 40, and by at most 20 where it's thin. In the sky it has a solid middle, and a fringe that changes the color by at least 25, unless it's thick and happens to match a bright glow behind it. That it looks like a cloud has only been looked at.

**A seedling comes up wherever a ball is buried.** It's proved that one is sown at that very place, in the same step. That there are no others, and that each of the night's lasts a minute, is only tested.

**The engraving is a second plain, where only the viewer decides what's drawn.** It has 2,400 beetles and a tally of its own, and the rules above hold there too, before and after any Undo. The herd drops nothing there, and the sky has no moods. Each heap weighs 8,000 g and suits the kind that the switch shows, unless it lands on another heap, which it joins. There are eight drops, counting those, and with none left the Dung tool's hint says so, in a window that's large enough to show a hint. Reloading the page forgets it all.
- Proved (`plains.stet`, `world.stet`): the engraving holds at most eight drops, and exactly 8,000 g for each. The count of heaps left agrees with that. The night's moods never reach its sky.
- Only tested: that it begins bare, which kind a drop suits, and that by itself its sky only lets a spin die away and the clouds drift and clear.

**In the engraving, dung that comes down on a heap joins it.** On either plain, dung that's dropped near the grass, more than 87.5 units from the middle, comes down farther in, at 87.5. In the engraving only that place decides. It's on a heap if it's within that heap's radius, or within 9 units of its center, and if it's on several it joins the one whose center is nearest. In the night it joins the oldest heap within 9 units.
- Proved (`world.stet`): engraved dung that comes down on any heap is all added to one that it's on, and makes no new heap. Any other starts a heap just where it comes down, of the kind that was asked for.
- Only tested: that it's the nearest heap, against a model. The claim uses the code's own formulas for a heap's radius and for moving a place in, so those are only tested too.

**Nothing that's engraved fades or is lost, except by Undo, which gives back exactly the earlier moment.** Tracks stay as bright as the night's are at ten seconds old, and seedlings never wither. Undo goes back to just before the latest heap fell, as often as there are heaps, and there's no redo. It stops following and lets go of any drag, but leaves the pace, the zoom, the tool and the switch alone.
- Proved (`plains.stet`): no step, drop, Dig in or change to the sky removes or alters a seedling, or a finished piece of a track. Each drop first keeps a copy of the whole engraving, down to its random numbers. No copy ever changes, and Undo brings back the latest.
- Only tested: that the piece of track which a beetle is still making is kept too, how bright and green it's all drawn, and what Undo does to the controls. That the engraving then goes on as if the heap had never fallen is tested on the page, and against a model that replays whatever wasn't undone.

**A ball that's dug in is buried just where it was, and its seedling comes up there.** Dig in is only in the engraving. Every beetle that has a ball stops at once and digs for the usual two and a half seconds, unless it's digging already. A fight can't go on without its defender, so it ends there: the defender keeps the ball, and the thief is thrown like any loser. Every other beetle goes on as it was, and the heaps stay. Dig in works while paused, costs no heap, isn't a step for Undo, and leaves the sky, the pace, the zoom, the tool and the followed beetle alone. Unless it's pressed, it makes no difference to either plain.
- Proved (`owners.stet`, `course.stet`, `plains.stet`): each beetle with a ball starts two and a half seconds of digging, unless it's digging already. A thief in a fight is thrown, and no other beetle changes. Dig in itself moves no beetle, and changes no ball's owner, no heap, the sky or what Undo goes back to. In the night, or with no ball out, it changes nothing. A beetle that's digging stays just where it is and keeps its ball until its time is up, and in the next step the seedling is sown there. Only the page can tell them to dig in.
- Only tested: that the digging is over within three seconds, that the tracks get no longer, that later balls are rolled away, and what it does to the controls. A night and an engraving that were recorded before there was a Dig in still come out the same. The engraving's tally catches up as soon as its last ball goes down.

**Neither engraving nor saving a picture changes the night.** The plain that isn't showing stands still, and comes back just as it was left. Switching shows the whole plain, stops following and lets go of any drag. Going to an engraving in which no heap has been dropped chooses the Dung tool.
- Proved (`plains.stet`): nothing that's done to the plain that's showing changes the hidden one, and switching only swaps them.
- Only tested: that saving changes nothing, that the picture and the tally come back the same, and what switching does to the controls. The tally catches up as soon as the page is paused, so that it's the same on return.

**A saved picture is 1,600 pixels square, whatever the window and the zoom.** It has the whole plain with sky all around it, and no words, buttons, pointer or ring around a followed beetle. It's always 330 units wide, so a moon that has been dragged far out in a long window may be outside it. Saving is disabled while the graphics are away. This is only tested, by reading the file's pixels.

**A tap on a beetle that you can see follows that beetle.** With the Follow tool, a tap or `T` goes by the picture. On a body, where it's drawn, it follows that beetle, even a thief in a fight. On a ball it follows the owner. A body comes before a ball, and among several it's the one whose middle is nearest. Anywhere else, which includes legs and wings, it follows the nearest beetle with a ball.
- Proved (`draw/figures.stet`): where a frame has any body, the beetle that's picked is one whose body is there. Where it has only balls, the pick is listed as the owner of one of them. Elsewhere the frame picks none.
- Only tested: that a body's outline is the one that its shader paints, that each figure is listed under the right beetle, that the nearest is picked, and who's followed after a miss (`draw/figures.tests`).

**The end of a pinch doesn't lose the beetle that's being followed.** The finger that's left has to move as far as a fresh press does before it makes a drag, and lifting it is never a tap. This is only tested, with emulated touches.

**`B` follows a beetle that has some way to go.** It picks the one nearest the middle of the view among those that have a ball, aren't burying it, and have the strength to roll it for ten seconds more. If there's none, it picks the nearest with a ball. It's proved that it picks from that first group whenever the group isn't empty. That the right beetles are in the group, and that it picks the nearest, are only tested.

**A beetle's card fits the window.** At the browser's usual font size, in every window from 320 wide and 280 high, it's wholly on the screen with its words and button inside it, whatever it says. It covers no other words or buttons, nor the middle of the window. This is only tested, with each heading at 11 sizes, and with the longest at about a hundred (`closeup.tests`).

**The dial has no dots while its beetle rests underground.** It's proved that the dial is given no lights then, and otherwise just those that the beetle sees as it steers.

**Nothing snaps.** At normal pace and 60 frames a second, a ball that's already shown grows by no more than a tenth in a frame, and a beetle in the open is drawn no farther than its `size` from where it last was. Only the picture is eased, and it catches up within a second. Which way a beetle faces isn't eased, and switching plains and Undo are clean cuts. This is only tested, on generated nights (`draw/figures.tests`).

**The night, the engraving and what can be undone outlast the GPU.** While a GPU that the page has had is away, it says "Waiting for the graphics to come back…", and then goes on where it was. Only a browser that never had one is told that it needs WebGPU. This is only tested.

**The page isn't frozen while night falls.** The night gets a head start of 40 seconds, in a worker, and the page says "Night is falling…" until that's done. Help works meanwhile, and a tool can be chosen, but every other key, button and gesture is ignored, so the night always opens on the same scene. This is only tested. If the worker's script won't load, the page does the work itself, and is frozen until it's done.

Everything else is only tested, including how doubt builds up, the tracks, the weather and the controls. `app.tests` draws the page on a software GPU, and looks in the picture for the sand, the lights, clouds, heaps, balls, beetles, tracks, fights and seedlings, as `stage.tests` does for the engraving. It also checks that no words or buttons overlap, and that the counts show wherever the tally does, in windows from 320 by 568 upright and 568 by 280 sideways. Shadows, the shapes of flowers and the rings around dancers have only been looked at. The page hasn't been run on a real GPU.

## Known limits

- With the browser's font raised, words and buttons can overlap in windows about 620 to 700 wide.
- Saving in the instant that the GPU crashes can give an empty picture.
- Turning a phone and back leaves the moon lower.
- `D` spends a heap while zoomed in on the sky, and so can a pinch with one finger on a button.
- Letter keys may do nothing on a Cyrillic layout.

## The code

It's all in site/src. The world moves on the CPU, and the GPU only draws it. There are no images, since each shape is cut out by its shader.

| | |
|-|-|
| The rules | `dung`, `compass`, `beetle` |
| For claims only | `course` and `owners` say what a step or Dig in may do, and `turns` helps to prove it |
| The world | `world` steps `sky`, `clouds`, `weather`, `herd`, `colony`, `tracks` and `seedlings` |
| The two plains | `plains` has the night, the engraving and what can be undone |
| The picture | `draw/`, starting from `painter`. `picture` saves one, and `device` waits for the GPU |
| The page | `app` has the views. `stage` has the state, with a `hand`, its `fingers` and a `camera` |

The page uses Stet's look, icons, dialog, tooltips, shortcuts, gestures and zoom buttons. It leaves out extra/zoomable's frame, which would magnify the canvas's pixels and take the drags that turn the sky. It also leaves out extra/undo, whose history keeps steps to redo and is private, so that the claims on Undo couldn't name its moments. The tally is four labeled figures and not a table, so it's a plain list.
