# Room to Get Through
An ambulance has to cross a crowd of tiles that's almost solid. A tile can hop into a gap only if it has few enough neighbors before and after the hop, so a lone gap is frozen, and free space can travel only in rare pockets. Tiles are colored by when they last moved, and the pockets leave glowing channels among continents of ice.

- **Point** to jiggle the crowd. **Press and drag** to haul a pocket, which gathers the lone gaps that it touches.
- With a keyboard, Tab to the crowd. The **arrows** point, and holding the **space bar** presses.
- **Steer** with W (ahead), Q (left), E (right) and X (back), as the driver sees them, or with the four arrow buttons, which read ← ↑ ↓ → on every screen. The ambulance never turns. Each round begins with ahead, and a heading stays until it's changed. Steering doesn't drop a haul, and does nothing while the help is open or after arrival.
- Lamps stand along the side that leads: four for ahead or back, and nine for left or right. Bring gaps to them until all are green, and the ambulance moves one cell. Those gaps come out on the opposite side, and can be hauled round again. At a wall or the edge, a lamp is an amber cross, and the ambulance waits.
- Under a limit of 5, a tile that's caught between the ambulance and a wall has too many neighbors ever to hop. So a straight drive can stall one cell short of a wall. The advice then says to steer, and the dashed line never asks for such a move.
- The round ends when the ambulance stands exactly in its bay, from whichever side. **To go** is the fewest moves to there, going round walls and ignoring tiles, so it can rise. The dashed line shows one such way.
- The **siren** (S) sweeps far pockets toward the side that led when it was sounded, once in 20 seconds.
- The **horn** (H) shoos the tiles off the lamps, one after another from the lowest row or column. Each steps straight out from the ambulance. Failing that, one on an end lamp steps sideways, just past that end, and any other stays. These steps are hops, so a tile also stays if the limit forbids them, even with a gap beside it. A flash shows that the horn sounded, and it makes no noise.
- The horn is ready when a round begins, and takes two seconds to recharge, even if nothing moved. It and the siren recharge separately. It doesn't drop a haul or take over from the autopilot, which never uses it. It does nothing while it's recharging, while the help is open or after arrival.
- The clock starts at your first press, siren or horn, or when the ambulance first moves in any direction, if that's sooner. Pointing and steering don't start it, and going back to the start doesn't stop it.
- There are five districts, with different walls, densities and limits. Festival Park, Three Bridges and The Colonnade can't be crossed in a straight line, but no shortest way needs more than 24 sidesteps.
- The browser keeps one best time for each district, over all of its layouts, unless the autopilot helped. Times from when those three districts were straight aren't shown or compared.
- The **autopilot** (A) plays with the same hand, steering and siren as you, from wherever the ambulance is. Pressing on the crowd or steering takes over from it. While it's on, it goes to the next district six seconds after it arrives.
- The autopilot also starts by itself, once, ten seconds after the page opens. It doesn't if by then you've pressed on the crowd, steered, sounded the siren or the horn, started over, changed district or switched it on yourself. Pointing and zooming don't put it off, and the ten seconds wait while the help is open.
- Z zooms in, R starts over, N goes to the next district, and ? pauses and explains.

It's written in Stet, and needs a browser that has WebGPU.

    stet run      # serves it at http://127.0.0.1:8080
    stet prove    # proves the rules
    stet test     # takes a few minutes, since the page's tests draw in software

## Its rules
**A question for the owner:** should the horn be let off the limit? Its ticket has a tile step into any gap that's in the right place, but the brief says that every hop obeys the limit, so the horn does too. It therefore can't use a lone gap, or free a tile that's wedged against a wall.

The brief leaves the limit open. Here a tile's neighbors are the eight cells around it, and walls, the edge and the ambulance count as much as tiles do. The limit is 6 or 5, by district.

| Proved | Where the proof stops |
|-|-|
| The numbers of tiles and gaps never change during a round, whatever the player does. | The numbers that a district starts with, and the function that counts them, are only tested. |
| During a round, the cells change only by hops and advances, even under the pointer, the siren, the horn or the autopilot. In a hop, one tile moves into the gap beside it, and is within the limit where it starts and where it lands. In an advance, the ambulance moves one cell by its heading, into cells that were all empty. | A crowd that never moved would keep this rule. That hops and advances are ever tried is only tested. |
| No tile hops into a lone gap, nobody is run over, and no wall moves. The ambulance is always one whole block. | That the walls stand where the scenery is drawn is only tested. |
| A hop that's tried and is within the limit is never refused, and the tile is then free to hop straight back. When the ambulance is asked to advance, it does so if every cell of its leading side is empty and it isn't in its bay. | Which hops are tried, and when the ambulance is asked, are only tested. |
| A round begins heading ahead. An order to steer sets the heading, unless the ambulance has arrived, and leaves the hand and the clock's time as they were. While the autopilot is off, the game's steps never change the heading. | Which key or button gives which heading, the buttons' arrows and order, and that the page neither steers in the help nor lets go of a haul, are only tested. |
| The horn moves only tiles that stood on lamps, each by one cell, and never onto another lamp. It asks every such tile to hop straight out. It doesn't move or steer the ambulance, or change the hand or the siren. | The order of the turns, and which tiles go sideways, are only tested, against a slow model. |
| Within a round, the horn never sounds twice in under two seconds of the game's steps. It never sounds after arrival, and sounding it starts the clock. A round begins with it ready, until arrival an order sounds it whenever it's ready, and the autopilot never does. | That the page gives that order for H and the button, gives none in the help, and shows the charge and the flash, is only tested. |
| The page is given the true fewest moves to the bay: some way round the walls takes that many, and none takes fewer. It's 0 only in the bay. The way that's found for the dashed line is such a way. | Printing the number and drawing the line are only tested. So is there being a way from every place in each district, without which the page would panic. |
| A round's tiles obey its district's limit, which is 5 or 6. The page is given that district, and that field's numbers of tiles and gaps. | Printing them is only tested, for every district, in the footer and the help. |
| A tile that hops is marked with the time, and one that hasn't moved keeps its mark. Until the ambulance arrives it has a lamp for each cell of its leading side, and each is set to what's in that cell. | That time passes, where the lamps are drawn, and turning marks and lamps into colors are only tested. |
| Once the game has been given a press or an order, the autopilot never starts by itself. A press always stops it, as steering does before arrival, and a new press grabs where it lands. The game leaves a round by itself only if it's finished and the autopilot is on. | The ten seconds, and how the page passes on presses and keys, are only tested. |
| A round that the autopilot has steered counts as helped, until another begins from the start with nothing on the clock. A person's own driving or orders never make it so. Only a finished round that wasn't helped can be entered as a best time. Entering one keeps the faster time, and leaves the other districts alone. Only Night Market and Cooling Glass keep their times under the names that they had before steering. | That the clock's time is the one that's entered, saved and shown is only tested. |
| Each step of a round from the ambulance's first move, or the first horn, to its arrival is added to the clock, even if it goes back to the start, and none after that is. | That a press or the siren starts the clock sooner, that nothing else does, and that the page takes 60 steps a second, are only tested. |

moves.stet defines a hop, an advance and a change of heading, apart from the code that makes them. A field has a history, which only proofs see, and each entry has to be one such move from the last. A round can only add to that history, so a new way to move a tile has to be proved lawful too.

The proofs are about calls that return, and nothing proves that the page never panics. The few operations that the compiler can't prove safe, mostly sums that could overflow, are **checked at run time**. None of the rules above is left to such a check.

These are also **only tested**:
- That the hand and the siren steer gaps, where the siren closes, that it takes 20 seconds to recharge, and that part of the crowd stays frozen.
- That the districts can be crossed. The autopilot crosses each from four random layouts in under four minutes, and gets to the bay from every corner. Nothing proves that every layout can be crossed, and from a far corner of The Colonnade it often takes over four minutes.
- The districts' courses: the number of sidesteps, which bridges are open, and that no straight lane gets past the columns.
- The page's text, advice, controls, keys and close-up, and that it keeps the round while the GPU is away or the tab is hidden.
- The picture. Tests look at pixels of the tiles, gaps, ambulance, lamps, flash, route, rings and scenery. None checks the sliding and shivering of tiles, the glow or the beacons, and it has only been seen on a software GPU.

## The code
It's all in site/src. Read it in this order.

| Files | What they have |
|-|-|
| grid, moves, field | The rules, in whole numbers, with their claims |
| routes | The fewest moves round the walls, for the ambulance and for the autopilot's hauls |
| crowd, hand, siren, horn | Which hops are tried, and when each tile last moved |
| district, round, autopilot, game | The layouts, one crossing, and one round after another |
| lens, art/ | The camera and the shaders, beginning at art/scene.stet |
| session, status, records, app, help | The page |

The page uses Stet's look, icons, dialog, tooltips and shortcuts. It leaves out extra/zoomable and extra/gestures, since they pan by dragging, and here a drag hauls gaps. The close-up follows the ambulance by itself.
