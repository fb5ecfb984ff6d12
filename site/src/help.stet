// Explains the rule and the controls.
import widgets/dialog { Dialog }
import ./controls { Control }
import ./field { Limit }
import ./grid { Heading }

pub view Help(limit: Limit, children: view(), on.close) {
  <Dialog class="help" aria-label="How it works" on.close={on.close()}>
    // With the focus on its button, a long help would open scrolled to the end.
    <h2 tabindex="-1" autofocus>"How it works"</h2>
    <p>
      "A tile can hop into a gap only if at most {limit} of the 8 cells around it are filled, "
      "both before the hop and after it."
    </p>
    <div class="examples">
      <Example rows={["oooo", "o*.o", "oooo"]}>"A lone gap is frozen."</Example>
      <Example rows={if limit < 6 { ["oo.o", "o*.o", "oo.o"] } else { ["oo.o", "o*.o", "oooo"] }}>
        "In a pocket, there’s room."
      </Example>
    </div>
    <ColorLegend/>
    <p>
      "Point to jiggle the crowd. Press and drag to haul a pocket along, and it gathers the lone "
      "gaps that it touches. The ambulance moves a cell when all of its lamps are green."
    </p>
    <p>
      "Steer ahead, left, right or back with the four arrow buttons, or with {key_for(:east)}, "
      "{key_for(:north)}, {key_for(:south)} and {key_for(:west)}. The ambulance never turns. Its "
      "lamps go to the side that leads, so a sidestep takes nine gaps and not four. An amber cross "
      "is a wall or the edge."
    </p>
    <p>
      "Bring it exactly into its bay, from any side. “To go” is the fewest moves to there, and the "
      "dashed line shows one way."
    </p>
    <p>
      "The horn ({Control.horn.key_cap()}) shoos tiles off the lamps. Each steps straight out, or "
      "sideways from an end lamp, if there’s a gap there and room to hop into it. The horn "
      "recharges in two seconds."
    </p>
    <p>"With a keyboard, Tab to the crowd. The arrows point, and holding the space bar presses."</p>
    children()
    <footer><button class="primary" on.click={on.close()}>"Back to the crowd"</button></footer>
  </Dialog>
}

fn key_for(heading: Heading) -> Text { Control.steer(heading).key_cap() }

pub view ColorLegend() {
  <p class="legend">"just moved"<span class="ramp"></span>"frozen"</p>
}

// In the rows, a dot is a gap, and a star is the tile that wants to hop to the right.
view Example(rows: [Str], children: view()) {
  <figure>
    <svg viewBox="0 0 40 30" aria-hidden="true">
      for y, row in rows key y {
        for x, letter in row.bytes key x {
          if letter == '.' { continue }
          <rect
            x={x * 10}
            y={y * 10}
            width="9"
            height="9"
            rx="2"
            fill={if letter == '*' { "#fbd873" } else { "#2a6a86" }}
          />
        }
      }
      <path
        d="M20.5 14.5h6m-2.5-2.5l2.5 2.5l-2.5 2.5"
        fill="none"
        stroke="white"
        stroke-width="0.8"
      />
    </svg>
    <figcaption>children()</figcaption>
  </figure>
}
