// What the Siren, Horn and steering buttons have in common, since a haul may need them.
import test_tabs { BrowserTab, css, wait }
import ./helpers/playing { Presser, let_up, push_down, tab_to_crowd }
import ./helpers/screen { is_on, open_game }

with test_tabs

const haul_buttons: List<Text> = ["Siren", "Horn", "Ahead", "Left", "Right", "Back"]

fn has_acted(tab: BrowserTab, button: Str) -> Bool { tab.is_disabled(button) or is_on(tab, button) }

// Begins a round in which this button has something to do.
fn start_over_for(tab: BrowserTab, button: Str) {
  tab.press("r")
  if button == "Ahead" { tab.press("q") }
  wait(100ms)
  expect not has_acted(tab, button)
}

test "a button that a haul may need acts as it's pressed, and not while it's held or let go" {
  set_time_limit(8m)
  (tab, presser) = (open_game(), each(Presser.mouse, :finger, :enter, :space))
  for button in haul_buttons {
    start_over_for(tab, button)
    push_down(tab, button, presser)
    wait(100ms)
    expect has_acted(tab, button)
    start_over_for(tab, button)
    let_up(tab, button, presser)
    wait(100ms)
    expect not has_acted(tab, button)
  }
}

test "a button that a haul may need works during one, and never ends it, even if it's not ready" {
  set_time_limit(8m)
  (hauler, presser) = each((Presser.finger, Presser.finger), (:space, :finger), (:space, :mouse))
  tab = open_game()
  tab_to_crowd(tab)
  if hauler == :space { tab.key_down("space") } else { tab.finger_down(css("canvas"), 300, 100) }
  for button in haul_buttons {
    start_over_for(tab, button)
    for _ in 0..2 {
      push_down(tab, button, presser)
      wait(100ms)
      let_up(tab, button, presser)
      wait(100ms)
      expect has_acted(tab, button)
    }

    // The autopilot can't be switched on while the hand is pressed.
    tab.press("a")
    wait(100ms)
    expect not is_on(tab, "Autopilot")
  }
}
