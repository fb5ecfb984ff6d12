// Explains the rule and the controls.
import widgets/dialog { Dialog }
import ./field { Limit }

pub view Help(limit: Limit, children: view(), on.close) {
  <Dialog class="help" aria-label="How it works" on.close={on.close()}>
    <h2>"How it works"</h2>
    <p>
      "A tile can hop into a gap only if at most {limit} of the 8 cells around it are filled, "
      "both before the hop and after it."
    </p>
    <div class="examples">
      <Example rows={["oooo", "o*.o", "oooo"]}>"A lone gap is frozen."</Example>
      <Example rows={if limit < 6 { ["oo.o", "o*.o", "oo.o"] } else { ["oo.o", "o*.o", "oooo"] }}>
        "In a pocket, there’s room."
      </Example>
    </div>
    <p>
      "Point to jiggle the crowd. Press and drag to haul a pocket along, and it gathers the lone "
      "gaps that it touches. The ambulance moves when all four lamps at its nose are green."
    </p>
    <p>"With a keyboard, Tab to the crowd. The arrows point, and holding the space bar presses."</p>
    children()
    <footer><button class="primary" on.click={on.close()}>"Back to the crowd"</button></footer>
  </Dialog>
}

// In the rows, a dot is a gap, and a star is the tile that wants to hop to the right.
view Example(rows: [Str], children: view()) {
  <figure>
    <svg viewBox="0 0 40 30" aria-hidden="true">
      for y, row in rows key y {
        for x, letter in row.bytes key x {
          if letter == '.' { continue }
          <rect
            x={x * 10}
            y={y * 10}
            width="9"
            height="9"
            rx="2"
            fill={if letter == '*' { "#fbd873" } else { "#2a6a86" }}
          />
        }
      }
      <path
        d="M20.5 14.5h6m-2.5-2.5l2.5 2.5l-2.5 2.5"
        fill="none"
        stroke="white"
        stroke-width="0.8"
      />
    </svg>
    <figcaption>children()</figcaption>
  </figure>
}
