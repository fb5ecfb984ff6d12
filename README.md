# Room to Get Through
An ambulance has to cross a crowd of tiles that's almost solid. A tile can hop into a gap only if it has few enough neighbors before and after the hop, so a lone gap is frozen, and free space can travel only in rare pockets. Tiles are colored by when they last moved, and the pockets leave glowing channels among continents of ice.

- **Point** to jiggle the crowd. **Press and drag** to haul a pocket, which gathers the lone gaps that it touches. The hand closes where the press landed, and trails after the pointer.
- With a keyboard, Tab to the crowd. The **arrows** point, and holding the **space bar** presses.
- **Steer** with W (ahead), Q (left), E (right) and X (back), as the driver sees them, or with the four arrow buttons, which read ← ↑ ↓ → on every screen. The ambulance never turns. Each round begins with ahead, and a heading stays until it's changed. Steering doesn't drop a haul, and does nothing while the help is open or after arrival.
- Lamps stand along the side that leads: four for ahead or back, and nine for left or right. Bring gaps to them until all are green, and the ambulance moves one cell. Those gaps come out on the opposite side, and can be hauled round again. At a wall or the edge, a lamp is an amber cross, and the ambulance waits.
- Under a limit of 5, a tile that's caught between the ambulance and a wall has too many neighbors ever to hop. So a straight drive can stall one cell short of a wall. The advice then says to steer, and the dashed line never asks for such a move.
- The round ends when the ambulance stands exactly in its bay, from whichever side. **To go** is the fewest moves to there, going round walls and ignoring tiles, so it can rise. The dashed line shows one such way.
- The **siren** (S) sweeps far pockets toward the side that led when it was sounded, once in 20 seconds. It doesn't drop a haul.
- The **horn** (H) shoos the tiles off the lamps, one after another from the lowest row or column. Each steps straight out from the ambulance. Failing that, one on an end lamp steps sideways, just past that end, and any other stays. These steps are hops, so a tile also stays if the limit forbids them, even with a gap beside it. So the horn can't use a lone gap, or free a tile that's wedged against a wall. A flash shows that the horn sounded, and it makes no noise.
- The horn is ready when a round begins, and takes two seconds to recharge, even if nothing moved. It and the siren recharge separately. It doesn't drop a haul or take over from the autopilot, which never uses it. It does nothing while it's recharging, while the help is open or after arrival.
- The Siren, Horn and steering buttons act once, as soon as they're pressed, by the mouse, a second finger, Enter or the space bar, and a haul goes on. A press on Siren or Horn while it's recharging does nothing, then or when it's let go.
- The clock starts at your first press, siren or horn, or when the ambulance first moves in any direction, if that's sooner. Pointing and steering don't start it, and going back to the start doesn't stop it.
- There are five districts, with different walls, densities and limits. Festival Park, Three Bridges and The Colonnade can't be crossed in a straight line, but no shortest way needs more than 24 sidesteps.
- The browser keeps one best time for each district, over all of its layouts, unless the autopilot helped. Times from when those three districts were straight aren't shown or compared.
- The **autopilot** (A) plays with the same hand, steering and siren as you, from wherever the ambulance is. Pressing on the crowd or steering takes over from it. While it's on, it goes to the next district six seconds after it arrives.
- The autopilot also starts by itself, once, ten seconds after the page opens. It doesn't if by then you've pressed on the crowd, steered, sounded the siren or the horn, started over, changed district or switched it on yourself. Pointing and zooming don't put it off, and the ten seconds wait while the help is open.
- Beginning a round yourself, by Start over, N, "On to …" or the district list, switches off an autopilot that started by itself, however many districts it has crossed. The new round waits at 0:00, unhelped. An autopilot that you switched on stays on.
- Z zooms in, R starts over, N goes to the next district, and ? pauses and explains.

It's written in Stet, and needs a browser that has WebGPU. It fits any window from **320 × 454** upright, and from **568 × 320** sideways, with a touch screen or without. In those, the district's whole name and every control are in view and uncovered, before arrival and after. The arrival card is wholly in view, and clear of the score and the ambulance, which it may cover only in the close-up.

    stet run      # serves it at http://127.0.0.1:8080
    stet prove    # proves the rules
    stet test     # takes a few minutes, since the page's tests draw in software

## Its rules
The brief leaves the limit open. Here a tile's neighbors are the eight cells around it, and walls, the edge and the ambulance count as much as tiles do. The limit is 6 or 5, by district.

The proofs are about the game behind the page. Three things are **only tested**, for every rule below:
- **The controls:** that each key, button and finger gives the game the right order, and that none steers or sounds the horn in the help.
- **What you see:** that the page prints and draws what the game gives it.
- **The pace:** that the game runs at all, and that one of its seconds lasts a real second. It moves in steps, 60 to a second.

| Proved | Only tested |
|-|-|
| The numbers of tiles and gaps never change during a round, whatever you do. | Counting them, and how many a district starts with. |
| A tile moves only by hopping into the gap beside it. It's within its district's limit, 5 or 6, at both ends, even under the pointer, the siren, the horn or the autopilot. | |
| A hop that's tried within the limit is never refused, and the tile is then free to hop straight back. | Which hops are tried, and that any are. |
| The ambulance moves one cell at a time, by its heading, and only into cells that were all empty. Until it arrives, a move that's tried into empty cells is never refused. | When it tries to move. |
| No tile hops into a lone gap, nobody is run over, and no wall moves. The ambulance is always one whole block. | That the walls stand where the scenery is drawn. |
| A round begins heading ahead. Until arrival, steering sets the heading, and doesn't drop a haul or change the time. With the autopilot off, the heading never changes by itself. | |
| The horn shoos only tiles that stood on lamps, each by one cell, and never onto another lamp. Every tile on a lamp tries to hop straight out. | The order of their turns, which go sideways, and that sounding the horn stirs no other tile. |
| The horn doesn't move or steer the ambulance, drop a haul or use up the siren. The autopilot never sounds it. | |
| Sounding the siren never drops a haul. | |
| The horn is ready when a round begins, and then never sounds twice in under two of the game's seconds. It sounds whenever it's ready and you ask, but never after arrival. | |
| **To go** is the true fewest moves round the walls to the bay, and is 0 only in the bay. The way that's found for the dashed line takes just that many. | That there's a way from every place in each district. Without one, the page would panic. |
| The limit and the numbers of tiles and gaps that the page is given are those of the round that you're playing. | |
| Until arrival, there's a lamp for each cell of the leading side, and each is set to what's in that cell. | |
| A tile that hops is marked with the time, which gives it its color. One that hasn't moved keeps its mark. | |
| Once you've pressed on the crowd or given an order, such as to steer or start over, the autopilot never starts by itself. A press always stops it, as steering does before arrival. | The ten seconds that it waits. |
| A new press grabs where it lands, however soon it moves on. While it's held, the hand only trails after it from there, unless you begin another round or switch the autopilot on. | Which cell is under the pointer, and that trailing goes 12 cells a second. |
| Only the autopilot moves on to another round by itself, and only from one that's finished. | The six seconds that it waits. |
| Once the autopilot has driven, the round counts as helped until a new one begins. Your own driving never counts as help. | |
| Once you've begun a round yourself, the autopilot is off and no round counts as helped, unless you've switched it on during this visit. If you have, beginning a round leaves it on or off as it was. | |
| Only a finished round that wasn't helped can give a best time. Entering a time for a district keeps the faster one, and leaves the other districts alone. | That each such round is entered, with the clock's time and under its own district, and is saved. |
| Of the best times from before there was steering, only Night Market's and Cooling Glass's still count. | That each district looks up its own time. |
| The clock counts every step from the ambulance's first move, or the first horn, until it arrives, even if it goes back to the start. Then the clock stands. | That a press or the siren starts it sooner, and that nothing else does. |

Nothing proves that the page never panics, and a proof says nothing about a step that does. The few operations that the compiler can't prove safe, mostly sums that could overflow, are **checked at run time**. None of the rules above is left to such a check.

These are also **only tested**:
- That the hand and the siren steer gaps, where the siren closes, that it takes 20 seconds to recharge, and that part of the crowd stays frozen.
- That the districts can be crossed. The autopilot crosses each from four random layouts in under four minutes, and gets to the bay from every corner. Nothing proves that every layout can be crossed, and from a far corner of The Colonnade it often takes over four minutes.
- The districts' courses: the number of sidesteps, which bridges are open, and that no straight lane gets past the columns.
- The page's text, advice, controls, keys and close-up, and that it keeps the round while the GPU is away or the tab is hidden.
- That the page fits its window. Tests measure it in about 60 sizes, in Chromium with an emulated touch screen and without, and at the browser's usual size of text.
- The picture. Tests look at pixels of the tiles, gaps, ambulance, lamps, flash, route, rings and scenery. None checks the sliding and shivering of tiles, the glow or the beacons, and it has only been seen on a software GPU.

## The code
It's all in site/src. Read it in this order.

| Files | What they have |
|-|-|
| grid, moves, field | The rules, in whole numbers, with their claims |
| routes | The fewest moves round the walls, for the ambulance and for the autopilot's hauls |
| crowd, hand, siren, horn | Which hops are tried, and when each tile last moved |
| district, round, autopilot, game | The layouts, one crossing, and one round after another |
| lens, art/ | The camera and the shaders, beginning at art/scene.stet |
| session, status, records, app, help | The page |

moves.stet defines a hop, an advance and a change of heading, apart from the code that makes them. A field has a history, which only proofs see, and each entry has to be one such move from the last. A round can only add to that history, so a new way to move a tile has to be proved lawful too.

The page uses Stet's look, icons, dialog, tooltips and shortcuts. It leaves out extra/zoomable and extra/gestures, since they pan by dragging, and here a drag hauls gaps. The close-up follows the ambulance by itself.
