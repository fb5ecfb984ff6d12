// The page: the field, with the score above it and the steering and a caption below.
import browser
import icons { Icon }
import widgets/shortcuts
import widgets/tooltips
import ./controls { Control, commands, hear_shortcut, use }
import ./district { District }
import ./grid { Heading }
import ./help { ColorLegend, Help }
import ./lens
import ./records
import ./session
import ./status { Readiness, Status, as_clock }

view Page() {
  <main class="game dark" on.keydown={hear_shortcut(event)}>
    <header>
      <h1>"Room to Get Through"</h1>
      if session.latest is some(now) {
        <Score now={now}/>
        <Toolbar now={now}/>
      }
    </header>
    <div class="field">
      <canvas
        role="application"
        tabindex="0"
        aria-label="An ambulance in a crowd of tiles, which glow where they have just moved. The arrow keys point, and the space bar presses."
        on.mount={await session.play(element)}
        on.pointerdown={session.press(event)}
        on.pointermove={session.move_pointer(event)}
        on.pointerup={session.release(event)}
        on.pointerleave={session.lose_pointer(event)}
        on.pointercancel={session.lose_pointer(event)}
        on.keydown={session.press_key(event)}
        on.keyup={session.release_key(event)}
        on.blur={session.lose_keys()}
      ></canvas>
      if session.has_gpu == false { <p class="card notice">"This page needs WebGPU."</p> }
      if session.latest is some(now) and now.has_arrived() { <Arrival now={now}/> }
    </div>
    <footer>
      if session.latest is some(now) {
        <Steering now={now}/>
        <Caption now={now}/>
      }
    </footer>
    if session.is_paused and session.latest is some(now) {
      <Help limit={now.district.limit} on.close={session.set_paused(false)}>
        <shortcuts.Sheet commands={commands}/>
      </Help>
    }
    <tooltips.Tooltips/>
  </main>
}

view Score(now: Status) {
  <dl class="score">
    <div><dt>"To go"</dt><dd>"{now.moves_to_go}"</dd></div>
    <div><dt>"Time"</dt><dd>{as_clock(now.seconds)}</dd></div>
    if records.best(now.district) is some(best) {
      <div><dt>"Best"</dt><dd>{as_clock(best)}</dd></div>
    }
  </dl>
}

view Toolbar(now: Status) {
  <div class="controls">
    <select aria-label="District" value={now.district} on.change={session.give(:begin(value))}>
      for district in District.all {
        <option value={district.name}>{district.title}</option>
      }
    </select>
    <Buttons now={now}/>
  </div>
}

view Buttons(now: Status) {
  <div class="buttons">
    <SoundButton class="siren" control={:siren} readiness={now.siren} disabled={now.has_arrived()}>
      <Icon name={icons.siren}/>
    </SoundButton>
    <SoundButton class="horn" control={:horn} readiness={now.horn} disabled={now.has_arrived()}>
      <Icon name={icons.megaphone}/>
    </SoundButton>
    <ClickButton class="ghost" control={:autopilot} aria-pressed={now.is_on_autopilot}>
      <Icon name={icons.bot}/><span class="word">{Control.autopilot.label()}</span>
    </ClickButton>
    <ClickButton class="ghost icon" control={:close_up} aria-pressed={session.is_close_up}>
      <Icon name={icons.zoom_in}/>
    </ClickButton>
    <ClickButton class="ghost icon" control={:restart}><Icon name={icons.rotate_ccw}/></ClickButton>
    <ClickButton class="ghost icon" control={:help}>
      <Icon name={icons.circle_question_mark}/>
    </ClickButton>
  </div>
}

// While it recharges it's only marked as disabled, since a button that really is can't keep or
// refuse the focus.
view SoundButton(control: Control, readiness: Readiness, children: view(), ...button) {
  <HaulButton
    control={control}
    aria-disabled={not readiness.can_sound}
    style.background-size="{readiness.percent}% 100%"
    ...
  >
    children()
    <span class="word">{control.label()}</span>
  </HaulButton>
}

// The steering buttons' arrows read ← ↑ ↓ →, whichever way the picture is turned.
table place_in_row(arrow: Heading) -> Int {
  :west  => 0
  :north => 1
  :south => 2
  :east  => 3
}

view Steering(now: Status) {
  live headings =
    Heading.all.sorted_by(heading => place_in_row(lens.on_screen(heading, session.is_turned)))

  <div class="steering" role="group" aria-label="Steering">
    for heading in @headings {
      <HaulButton
        class="ghost icon"
        control={:steer(heading)}
        aria-pressed={now.heading == heading}
      >
        match lens.on_screen(heading, session.is_turned) {
          :east => <Icon name={icons.arrow_right}/>
          :south => <Icon name={icons.arrow_down}/>
          :west => <Icon name={icons.arrow_left}/>
          :north => <Icon name={icons.arrow_up}/>
        }
      </HaulButton>
    }
  </div>
}

// A button that can be used during a haul. It acts once, as soon as it's pressed, since a click
// comes late, and never for a second finger. It leaves the focus where it is, since the space bar's
// haul would end if the crowd lost it.
view HaulButton(control: Control, children: view(), ...button) {
  fn hear_key(event: KeyEvent) {
    if event.key is not ("Enter" | " ") { return }
    event.prevent_default()
    if not event.repeat { use(control) }
  }

  <LabeledButton
    control={control}
    on.pointerdown={if event.button == 0 { use(control) }}
    on.mousedown={event.prevent_default()}
    on.keydown={hear_key(event)}
    on.keyup={if event.key == " " { event.prevent_default() }}
    // A screen reader may click it with neither a pointer nor a key.
    on.click={if event.click_count == 0 { use(control) }}
    ...
  >
    children()
  </LabeledButton>
}

view ClickButton(control: Control, children: view(), ...button) {
  <LabeledButton control={control} on.click={use(control)} ...>children()</LabeledButton>
}

view LabeledButton(control: Control, children: view(), ...button) {
  <button
    aria-label={control.label()}
    data-tip={control.tip()}
    data-tip-keys={control.key_cap()}
    ...
  >
    children()
  </button>
}

view Arrival(now: Status) {
  <section class="card stack notice arrival" class.turned={session.is_turned}>
    <h2>"Through in {as_clock(now.seconds)}"</h2>
    if now.was_helped {
      <p>"With the autopilot’s help."</p>
    } else if records.best(now.district) == now.seconds {
      <p>"That’s your best here."</p>
    }
    <button class="primary" on.click={use(:next)}>"On to {now.district.next().title}"</button>
  </section>
}

view Caption(now: Status) {
  <p class="advice" role="status"><span>{now.advice.text}</span></p>
  <ColorLegend/>
  <p class="census">
    "{now.tiles.with_commas()} tiles · {now.gaps.with_commas()} gaps · at most {now.district.limit} neighbors"
  </p>
}
