# Room to Get Through
An ambulance has to cross a crowd of tiles that's almost solid. A tile can hop into a gap only if it has few enough neighbors before and after the hop, so a lone gap is frozen, and free space can travel only in rare pockets. Tiles are colored by when they last moved, and the pockets leave glowing channels among continents of ice.

- **Point** to jiggle the crowd. **Press and drag** to haul a pocket, which gathers the lone gaps that it touches.
- Bring gaps to the nose until its four lamps are green. The gaps that the ambulance drives into come out behind it, and can be hauled round again.
- The **siren** (S) sweeps far pockets toward the nose, once in 20 seconds.
- There are five districts, with different walls, densities and limits. The browser keeps your best time for each, unless the autopilot helped.
- The **autopilot** (A) plays with the same hand and siren as you. A press on the crowd takes over from it. While it's on, it goes to the next district six seconds after it arrives.
- The autopilot also starts by itself, once, ten seconds after the page opens. It doesn't if by then you've pressed on the crowd, sounded the siren, started over, changed district or switched it on yourself. Pointing and zooming don't put it off, and the ten seconds wait while the help is open.
- Z zooms in, R starts over, N goes to the next district, and ? pauses and explains.

It's written in Stet, and needs a browser that has WebGPU.

    stet run      # serves it at http://127.0.0.1:8080
    stet prove    # proves the rules
    stet test     # takes a few minutes, since the page's tests draw in software

## Its rules
The brief leaves the limit open. Here a tile's neighbors are the eight cells around it, and walls, the edge and the ambulance count as much as tiles do. The limit is 6 or 5, by district.

These are **proved**:
- The numbers of tiles and gaps never change during a round, whatever the player does.
- A hop moves one tile into the gap beside it, and moves nothing else. The tile is within the limit both where it starts and where it lands. A hop that meets those terms is never refused, and the tile is then free to hop straight back.
- The ambulance is always one whole block. When it's asked to advance, it moves one cell if all four cells ahead are empty and it hasn't yet arrived, and otherwise nothing changes. It never runs over a tile or a wall, or pushes one aside.

A field's cells are private to field.stet, where only `hop` and `advance` change them. So the pointer, the siren and the autopilot can only choose which hops to try.

These are **only tested**:
- That the hand and the siren steer gaps, that part of the crowd stays frozen, and that the ambulance is asked to advance.
- That the districts can be crossed. The autopilot crosses each from two random layouts, and nothing proves that every layout can be.
- The clock, the best times and the page's text.
- The picture. Tests look at pixels of the tiles, gaps, ambulance, lamps, route, rings and scenery. None checks the sliding and shivering of tiles, the glow or the beacons, and it has only been seen on a software GPU.

## The code
It's all in site/src. Read it in this order.

| Files | What they have |
|-|-|
| grid, field | The rules, in whole numbers, with their claims |
| crowd, hand, siren | Which hops are tried, and when each tile last moved |
| district, round, autopilot, game | The layouts, one crossing, and one round after another |
| lens, art/ | The camera and the shaders, beginning at art/scene.stet |
| session, status, records, app, help | The page |

The page uses Stet's look, icons, dialog, tooltips and shortcuts. It leaves out extra/zoomable and extra/gestures, since they pan by dragging, and here a drag hauls gaps. The close-up follows the ambulance by itself.
