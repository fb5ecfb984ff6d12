// The page: the field, with the score above it and the steering and a caption below.
import browser
import icons { Icon }
import widgets/shortcuts { Command }
import widgets/tooltips
import ./district { District }
import ./grid { Heading }
import ./help { ColorLegend, Help }
import ./lens
import ./records
import ./session
import ./status { Readiness, Status, as_clock }

type Control = steer(Heading) | siren | horn | autopilot | close_up | restart | next | help

const commands: List<Command<Control>> = [
  Command { id: :steer(:east), label: "Steer ahead", keys: "w" },
  Command { id: :steer(:north), label: "Steer left", keys: "q" },
  Command { id: :steer(:south), label: "Steer right", keys: "e" },
  Command { id: :steer(:west), label: "Steer back", keys: "x" },
  Command { id: :siren, label: "Sound the siren", keys: "s" },
  Command { id: :horn, label: "Sound the horn", keys: "h" },
  Command { id: :autopilot, label: "Turn the autopilot on or off", keys: "a" },
  Command { id: :close_up, label: "Zoom in or out", keys: "z" },
  Command { id: :restart, label: "Start over", keys: "r" },
  Command { id: :next, label: "Go to the next district", keys: "n" },
  Command { id: :help, label: "Show this help", keys: "?" },
]

var listener = shortcuts.Listener()

fn use(control: Control) {
  now = session.latest else return
  match control {
    :steer(heading) => session.steer(heading)
    :siren => session.give(:sound_siren)
    :horn => session.sound_horn()
    :autopilot => session.give(:toggle_autopilot)
    :close_up => session.toggle_close_up()
    :restart => session.give(:begin(now.district))
    :next => session.give(:begin(now.district.next()))
    :help => session.set_paused(true)
  }
}

// The district list counts as a text field, and would keep the letters for itself.
fn hear_shortcut(event: KeyEvent) {
  control = @listener.press(KeyEvent { ..event, in_text_field: false }, commands) else return
  if not event.repeat { use(control) }
}

view Page() {
  <main class="game dark" on.keydown={hear_shortcut(event)}>
    <header>
      <h1>"Room to Get Through"</h1>
      if session.latest is some(now) {
        <Score now={now}/>
        <Toolbar now={now}/>
      }
    </header>
    <div class="field">
      <canvas
        role="application"
        tabindex="0"
        aria-label="An ambulance in a crowd of tiles, which glow where they have just moved. The arrow keys point, and the space bar presses."
        on.mount={await session.play(element)}
        on.pointerdown={session.press(event)}
        on.pointermove={session.move_pointer(event)}
        on.pointerup={session.release(event)}
        on.pointerleave={session.lose_pointer(event)}
        on.pointercancel={session.lose_pointer(event)}
        on.keydown={session.press_key(event)}
        on.keyup={session.release_key(event)}
        on.blur={session.lose_keys()}
      ></canvas>
      if session.has_gpu == false { <p class="card notice">"This page needs WebGPU."</p> }
      if session.latest is some(now) and now.has_arrived() { <Arrival now={now}/> }
    </div>
    <footer>
      if session.latest is some(now) {
        <Steering now={now}/>
        <Caption now={now}/>
      }
    </footer>
    if session.is_paused and session.latest is some(now) {
      <Help limit={now.district.limit} on.close={session.set_paused(false)}>
        <shortcuts.Sheet commands={commands}/>
      </Help>
    }
    <tooltips.Tooltips/>
  </main>
}

view Score(now: Status) {
  <dl class="score">
    <div><dt>"To go"</dt><dd>"{now.moves_to_go}"</dd></div>
    <div><dt>"Time"</dt><dd>{as_clock(now.seconds)}</dd></div>
    if records.best(now.district) is some(best) {
      <div><dt>"Best"</dt><dd>{as_clock(best)}</dd></div>
    }
  </dl>
}

view Toolbar(now: Status) {
  <div class="controls">
    <select aria-label="District" value={now.district} on.change={session.give(:begin(value))}>
      for district in District.all {
        <option value={district.name}>{district.title}</option>
      }
    </select>
    <Buttons now={now}/>
  </div>
}

view Buttons(now: Status) {
  <div class="buttons">
    <SoundButton
      class="siren"
      label="Siren"
      disabled={now.has_arrived()}
      readiness={now.siren}
      data-tip="Sweep pockets toward the lamps"
      data-tip-keys="S"
      on.use={use(:siren)}
    >
      <Icon name={icons.siren}/>
    </SoundButton>
    <SoundButton
      class="horn"
      label="Horn"
      disabled={now.has_arrived()}
      readiness={now.horn}
      data-tip="Shoo tiles off the lamps"
      data-tip-keys="H"
      on.use={use(:horn)}
    >
      <Icon name={icons.megaphone}/>
    </SoundButton>
    <button
      class="ghost"
      aria-label="Autopilot"
      aria-pressed={now.is_on_autopilot}
      data-tip="Watch it play itself"
      data-tip-keys="A"
      on.click={use(:autopilot)}
    >
      <Icon name={icons.bot}/><span class="word">"Autopilot"</span>
    </button>
    <IconButton
      label="Close-up"
      data-tip-keys="Z"
      aria-pressed={session.is_close_up}
      on.click={use(:close_up)}
    >
      <Icon name={icons.zoom_in}/>
    </IconButton>
    <IconButton label="Start over" data-tip-keys="R" on.click={use(:restart)}>
      <Icon name={icons.rotate_ccw}/>
    </IconButton>
    <IconButton label="How it works" data-tip-keys="?" on.click={use(:help)}>
      <Icon name={icons.circle_question_mark}/>
    </IconButton>
  </div>
}

// While it recharges it's only marked as disabled, since a button that really is can't keep or
// refuse the focus.
view SoundButton(label: Str, readiness: Readiness, children: view(), on.use, ...button) {
  <HaulButton
    aria-label={label}
    aria-disabled={not readiness.can_sound}
    style.background-size="{readiness.percent}% 100%"
    on.use={on.use()}
    ...
  >
    children()
    <span class="word">{label}</span>
  </HaulButton>
}

// A button that can be used during a haul. It acts once, as soon as it's pressed, since a click
// comes late, and never for a second finger. It leaves the focus where it is, since the space bar's
// haul would end if the crowd lost it.
view HaulButton(children: view(), on.use, ...button) {
  fn hear_key(event: KeyEvent) {
    if event.key is not ("Enter" | " ") { return }
    event.prevent_default()
    if not event.repeat { on.use() }
  }

  <button
    on.pointerdown={if event.button == 0 { on.use() }}
    on.mousedown={event.prevent_default()}
    on.keydown={hear_key(event)}
    on.keyup={if event.key == " " { event.prevent_default() }}
    // A screen reader may click it with neither a pointer nor a key.
    on.click={if event.click_count == 0 { on.use() }}
    ...
  >
    children()
  </button>
}

table steering_label(heading: Heading) -> (Str, Str) {
  :east  => ("Ahead", "W")
  :north => ("Left", "Q")
  :south => ("Right", "E")
  :west  => ("Back", "X")
}

// Their arrows read ← ↑ ↓ →, whichever way the picture is turned.
view Steering(now: Status) {
  live headings: List<Heading> = if session.is_turned {
    [:north, :east, :west, :south]
  } else {
    [:west, :north, :south, :east]
  }

  <div class="steering" role="group" aria-label="Steering">
    for heading in @headings {
      (label, shortcut) = steering_label(heading)
      <SteeringButton label={label} data-tip-keys={shortcut} heading={heading} now={now}/>
    }
  </div>
}

view SteeringButton(label: Str, heading: Heading, now: Status, ...button) {
  <HaulButton
    class="ghost icon"
    aria-label={label}
    aria-pressed={now.heading == heading}
    data-tip={label}
    on.use={session.steer(heading)}
    ...
  >
    match lens.on_screen(heading, session.is_turned) {
      :east => <Icon name={icons.arrow_right}/>
      :south => <Icon name={icons.arrow_down}/>
      :west => <Icon name={icons.arrow_left}/>
      :north => <Icon name={icons.arrow_up}/>
    }
  </HaulButton>
}

view IconButton(label: Str, children: view(), ...button) {
  <button class="ghost icon" aria-label={label} data-tip={label} ...>children()</button>
}

view Arrival(now: Status) {
  <section class="card stack notice arrival" class.turned={session.is_turned}>
    <h2>"Through in {as_clock(now.seconds)}"</h2>
    if now.was_helped {
      <p>"With the autopilot’s help."</p>
    } else if records.best(now.district) == now.seconds {
      <p>"That’s your best here."</p>
    }
    <button class="primary" on.click={use(:next)}>"On to {now.district.next().title}"</button>
  </section>
}

view Caption(now: Status) {
  <p class="advice" role="status"><span>{now.advice.text}</span></p>
  <ColorLegend/>
  <p class="census">
    "{now.tiles.with_commas()} tiles · {now.gaps.with_commas()} gaps · at most {now.district.limit} neighbors"
  </p>
}
