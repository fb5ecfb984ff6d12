# Room to Get Through
Room to Get Through is a game for the browser, in which you bring an ambulance across a crowd of tiles that's almost solid. A tile can hop into a gap only if it has few enough neighbors, so a lone gap is frozen, and free space can travel only in rare pockets. You haul those pockets to the ambulance, and it drives into them. Tiles are colored by when they last moved, so the pockets leave glowing channels among continents of ice.

## Start the game
The game is written in Stet. You need the `stet` command, and a browser that has WebGPU. Run this in the project's top folder:

    stet run

Then open http://127.0.0.1:8080. If you leave the page alone for ten seconds, an autopilot starts to play, which is a good way to see how it's done.

## Make a first crossing
The first district is Night Market, where the way is straight. The ambulance starts at the left and its bay is at the right. In a tall window, it drives from the bottom to the top.

1. Open the page afresh, and press **R** to begin a round of your own. The score reads "To go 101" and "Time 0:00".
2. Find the four lamps in front of the ambulance. Each is red over a tile and green over a gap, and the ambulance moves one cell when all of them are green.
3. Press **S** to sound the siren, which sweeps pockets of gaps toward the lamps. Within a few seconds the ambulance moves, and "To go" falls.
4. The gaps that it drove into are now behind it. Press on them, drag them slowly round its side to the lamps, and let go.
5. Keep hauling them round, and press **S** again whenever the Siren button has filled up.
6. When "To go" reaches 0, a card gives your time and says "That’s your best here." Its button, "On to Festival Park", begins the next district, where you'll have to steer.

## The rules
### Keys
| Key | What it does |
|-|-|
| W, Q, E, X | They steer ahead, left, right and back, as the driver sees them. |
| S | It sounds the siren. |
| H | It sounds the horn. |
| A | It switches the autopilot on or off. |
| Z | It zooms in to a close-up that follows the ambulance, or out again. |
| R | It starts the district over. |
| N | It goes to the next district. |
| ? | It opens the help. |

The help pauses the game, and no shortcut works while it's open.

### Tiles and the crowding limit
A tile moves only by hopping into the gap beside it. It may have no more neighbors than the district's limit, both before the hop and after it, whatever is urging it on. The numbers of tiles and gaps never change during a round.

The brief, SPEC.md, leaves the limit open. Here it's 6 or 5, by district. A tile's neighbors are the eight cells around it, and walls, the edge and the ambulance count as much as tiles do.

### Pointing and hauling
Point at the crowd to jiggle it. Press and drag to haul a pocket, which gathers the lone gaps that it touches. The hand closes where the press landed, and trails after the pointer.

With a keyboard, Tab to the crowd. The arrow keys point, and holding the space bar presses.

You can steer, and sound the siren or the horn, without dropping a haul. Their buttons act once, as soon as they're pressed, by the mouse, a second finger, Enter or the space bar.

### Steering and the lamps
Steer with the keys, or with the four arrow buttons, which read ← ↑ ↓ → on every screen. The ambulance never turns. Each round begins heading ahead, and a heading stays until it's changed.

Lamps stand along the side that leads. There are four for ahead or back, and nine for left or right. When all of them are over gaps, they're green, and the ambulance moves one cell. Those gaps come out on the opposite side, and can be hauled round again.

### Walls
At a wall or the edge, a lamp is an amber cross, and the ambulance waits.

Under a limit of 5, a tile that's caught between the ambulance and a wall has too many neighbors ever to hop. So a straight drive can stall one cell short of a wall. The advice then says to steer, and the dashed line never asks for such a move.

### The siren
The siren sweeps far pockets toward the side that led when it was sounded.

### The horn
The horn shoos the tiles off the lamps, one after another from the lowest row or column. Each steps straight out from the ambulance. Failing that, one on an end lamp steps sideways, just past that end, and any other stays.

These steps are hops, so a tile also stays if the limit forbids them, even with a gap beside it. The horn therefore can't use a lone gap, or free a tile that's wedged against a wall. A flash shows that it sounded, and it makes no noise.

### Recharging
The siren and the horn are both ready when a round begins, and they recharge separately. The siren takes 20 seconds and the horn takes two, even if nothing moved. A press on one that's recharging does nothing, then or when it's let go.

### To go, and arrival
"To go" is the fewest moves to the bay, going round walls and ignoring tiles, so it can rise. The dashed line shows one such way.

The round ends when the ambulance stands exactly in its bay, from whichever side. After that, steering, the siren and the horn do nothing.

### The clock
The clock starts at your first press, siren or horn, or when the ambulance first moves in any direction, if that's sooner. Pointing and steering don't start it, and going back to the start doesn't stop it.

### Districts
There are five districts, with different walls, densities and limits. Night Market and Cooling Glass can be crossed in a straight line. Festival Park, Three Bridges and The Colonnade can't, but no shortest way needs more than 24 sidesteps.

### Best times
The browser keeps one best time for each district, over all of its layouts. A round doesn't count if the autopilot helped. Times from when Festival Park, Three Bridges and The Colonnade were straight aren't shown or compared.

### The autopilot
The autopilot plays with the same hand, steering and siren as you, from wherever the ambulance is. It never uses the horn. While it's on, it goes to the next district six seconds after it arrives.

Pressing on the crowd or steering takes over from it. Sounding the horn doesn't.

It starts by itself, once, ten seconds after the page opens. It doesn't if by then you've pressed on the crowd, steered, sounded the siren or the horn, started over, changed district or switched it on yourself. Pointing and zooming don't put it off, and the ten seconds wait while the help is open.

You can begin a round yourself by Start over, N, "On to …" or the district list. That switches off an autopilot that started by itself, however many districts it has crossed, and the new round waits at 0:00, unhelped. An autopilot that you switched on stays on.

### Window sizes
The game fits any window from 320 × 454 upright, and from 568 × 320 sideways, with a touch screen or without. In those, the district's whole name and every control are in view and uncovered, before arrival and after. The arrival card is wholly in view, and clear of the score and the ambulance, which it may cover only in the close-up.

## Known limits
These are known, and stay as they are.

- A finger that rests in the margin beside the field takes the hand, so a second finger on the crowd does nothing.
- The help puts the keyboard's hand back in the middle of the field.
- The letter keys don't work in a Russian keyboard layout.
- In Three Bridges' two nooks, between the narrow bridge and the shut one, the ambulance can be stuck with no advice to steer. The dashed line does lead out.
- The autopilot can take over five minutes from a corner of The Colonnade.

## What is proved, and what is only tested
A proof covers every possible play, while a test tries some. These commands check both:

    stet prove
    stet test

The tests take ten to twenty minutes, since the page's tests draw in software, in Chromium.

### What is proved
The proofs are about the game behind the page. Where part of a rule is only tested, its entry says so.

**Tiles**
- The numbers of tiles and gaps never change during a round, whatever you do. Counting them, and how many a district starts with, are only tested.
- A tile moves only by hopping into the gap beside it. It's within its district's limit, 5 or 6, at both ends, even under the pointer, the siren, the horn or the autopilot.
- A hop that's tried within the limit is never refused, and the tile is then free to hop straight back. Which hops are tried, and that any are, is only tested.
- No tile hops into a lone gap, nobody is run over, and no wall moves. That the walls stand where the scenery is drawn is only tested.
- A tile that hops is marked with the time, which gives it its color. One that hasn't moved keeps its mark.
- The limit and the numbers of tiles and gaps that the page is given are those of the round that you're playing.

**The ambulance**
- The ambulance is always one whole block. It moves one cell at a time, by its heading, and only into cells that were all empty. Until it arrives, a move that's tried into empty cells is never refused. When it tries to move is only tested.
- A round begins heading ahead. Until arrival, steering sets the heading, and doesn't change the time. With the autopilot off, the heading never changes by itself.
- Until arrival, there's a lamp for each cell of the leading side, and each is set to what's in that cell.
- "To go" is the true fewest moves round the walls to the bay, and is 0 only in the bay. The way that's found for the dashed line takes just that many. It's only tested that there's a way from every place in each district, and without one the page would panic.

**Hauling**
- A new press grabs where it lands, however soon it moves on. While it's held, the hand only trails after it from there, unless you begin another round or switch the autopilot on. Which cell is under the pointer, and that trailing goes 12 cells a second, are only tested.
- Steering, the siren and the horn never drop a haul.

**The horn**
- The horn shoos only tiles that stood on lamps, each by one cell, and never onto another lamp. Every tile on a lamp tries to hop straight out. The order of their turns, which go sideways, and that sounding the horn stirs no other tile are only tested.
- The horn doesn't move or steer the ambulance, or use up the siren. The autopilot never sounds it.
- The horn is ready when a round begins, and then never sounds twice in under two of the game's seconds. It sounds whenever it's ready and you ask, but never after arrival.

**The autopilot**
- Once you've pressed on the crowd or given an order, such as to steer or start over, the autopilot never starts by itself. A press always stops it, as steering does before arrival. The ten seconds that it waits are only tested.
- Only the autopilot moves on to another round by itself, and only from one that's finished. The six seconds that it waits are only tested.
- Once the autopilot has driven, the round counts as helped until a new one begins. Your own driving never counts as help.
- Once you've begun a round yourself, the autopilot is off and no round counts as helped, unless you've switched it on during this visit. If you have, beginning a round leaves it on or off as it was.

**The clock and best times**
- The clock counts every step from the ambulance's first move, or the first horn, until it arrives, even if it goes back to the start. Then the clock stands. It's only tested that a press or the siren starts it sooner, and that nothing else does.
- Only a finished round that wasn't helped can give a best time. Entering a time for a district keeps the faster one, and leaves the other districts alone. It's only tested that each such round is entered, with the clock's time and under its own district, and is saved.
- Of the best times from before there was steering, only Night Market's and Cooling Glass's still count. That each district looks up its own time is only tested.

Nothing proves that the page never panics, and a proof says nothing about a step that does. The few operations that the compiler can't prove safe, mostly sums that could overflow, are checked at run time. None of the rules above is left to such a check.

### What is only tested
The first three of these stand between you and every proved rule.

- **The controls.** Tests check that each key, button and finger gives the game the right order, and that no shortcut works in the help.
- **What you see.** Tests check that the page prints and draws what the game gives it, and they cover the advice and the close-up. They look at pixels of the tiles, gaps, ambulance, lamps, flash, route, rings and scenery. None checks the sliding and shivering of tiles, the glow or the beacons, and the picture has only been seen on a software GPU.
- **The pace.** The game moves in steps, 60 to a second. Tests check that it runs at all, that one of its seconds lasts a real second, and that it keeps the round while the GPU is away or the tab is hidden.
- **The crowd's motion.** Tests check that the hand and the siren steer gaps, where the siren closes, that it takes 20 seconds to recharge, and that part of the crowd stays frozen.
- **Getting across.** In tests, the autopilot crosses each district from four random layouts in under four minutes, and gets to the bay from every corner. Nothing proves that every layout can be crossed.
- **The districts' courses.** Tests check the number of sidesteps, which bridges are open, and that no straight lane gets past the columns.
- **The page's fit.** Tests measure the page in about 60 sizes of window, in Chromium with an emulated touch screen and without, and at the browser's usual size of text.

## The code
It's all in site/src. Read it in this order.

| Files | What they have |
|-|-|
| grid, moves, field | The rules, in whole numbers, with their claims |
| routes | The fewest moves round the walls, for the ambulance and for the autopilot's hauls |
| crowd, hand, siren, horn, recharge | Which hops are tried, when each tile last moved, and when the siren and the horn are ready |
| district, round, autopilot, game | The layouts, one crossing, and one round after another |
| lens, art/ | The camera and the shaders, beginning at art/scene.stet |
| session, controls, status, records, app, help | The page |

moves.stet defines a hop, an advance and a change of heading, apart from the code that makes them. A field has a history, which only proofs see, and each entry has to be one such move from the last. A round can only add to that history, so a new way to move a tile has to be proved lawful too.

A module's tests are beside it, in a .tests file. The tests that open the page are in page_tests/, in a file for each subject, and those of the page as a whole are in app.tests. They share the helpers in page_tests/helpers/. To run one subject, name its file:

    stet test site/src/page_tests/siren.tests

The page uses Stet's look, icons, dialog, tooltips and shortcuts. It leaves out extra/zoomable and extra/gestures, since they pan by dragging, and here a drag hauls gaps. The close-up follows the ambulance by itself.
