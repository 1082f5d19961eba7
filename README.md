# Rolling by the Stars

A round plain at night, seen from above, with the sky spread all around its horizon. 2,400 dung beetles fly to fresh heaps, shape balls, and roll them away by holding a steady angle to the lights. The blue ones mostly trust the stars, and the gold ones the moon. Their tracks engrave sunbursts in the sand, and a seedling comes up wherever a ball is buried. Both fade in about a minute.

- **Turn the stars** by dragging: slowly for pinwheels, suddenly for hooks, or with a flick for spirals.
- **Move the moon,** or pull it down behind the horizon.
- **Wipe clouds** over a light, which hides it from everyone, or over the plain, which blinds those below. A confused beetle climbs on its ball to take a new bearing, and that's when thieves strike.
- **Drop dung,** zoom in, or **follow one beetle,** with a dial of the sky that it remembers and the sky that it sees.

Left alone, the sky goes through moods of its own. Press `?` for the keys.

    stet run      # serves it at http://127.0.0.1:8080, for a browser that has WebGPU
    stet prove
    stet test

## Its rules

**Dung in heaps, balls and burrows always totals what was dropped.** This is proved of the ledger in `dung.stet`, which is the only place where dung is kept. It's also proved that dropping, shaping and burying each move just the amount that they should, and that the tally's figures add up. That the page prints those figures, and that the heaps on the plain are the ledger's, is only tested.

**A contested ball ends up with exactly one owner.** It's proved that no two beetles ever hold the same ball, and that settling a fight leaves the whole ball with the winner and moves no other. It's only tested that each fight has one thief and one defender, and that a beetle acts as an owner just when the ledger says it is one.

**A beetle steers from its remembered view of the sky, and never from its true position.** It's proved that a beetle that's put down anywhere else, and sees the same sky, turns just the same in a step, and takes the same bearing (`beetle.stet`). It's also proved that a bearing records exactly what's seen, and that steering leaves that memory alone. That the turn brings the sky back into line with the memory is only tested.

That proof is about holding a course, and doesn't cover choosing one, or stopping. The spec doesn't say how a beetle finds dung, so a beetle with no ball sniffs now and then, turns roughly toward the smell, and holds that course by the sky. One with a new ball sets off at random. Where a beetle is does decide what it smells, whether there's a cloud over it, and whether it has reached the grass, where it digs.

Everything else is only tested, including confusion, who gets robbed, the seedlings, the tracks and the controls. `app.tests` draws the page on a software GPU, and looks in the picture for the sand, the lights, clouds, heaps, balls, beetles, tracks, fights and seedlings. Shadows, flowers, the rings around dancers and the layout for phones have only been looked at. The page hasn't been run on a real GPU.

## The code

It's all in site/src. The world moves on the CPU, and the GPU only draws it. There are no images, since each shape is cut out by its shader.

| | |
|-|-|
| The rules | `dung`, `compass`, `beetle` |
| The world | `world` steps `sky`, `clouds`, `weather`, `herd`, `colony`, `tracks` and `seedlings` |
| The picture | `draw/`, starting from `painter` |
| The page | `app` has the views. `stage` has the state, with a `hand` and a `camera` |

The page uses Stet's look, icons, dialog, tooltips, shortcuts, gestures and zoom buttons. It leaves out extra/zoomable's frame, which would magnify the canvas's pixels and take the drags that turn the sky. The tally is four labeled figures and not a table, so it's a plain list.
