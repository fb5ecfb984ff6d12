// Plays the game as a person does.
import shading { Vec2, vec2 }
import test_tabs { BrowserTab, css, wait }
import ./canvas { draw_frame, has_ring_at, pixel_of }
import ./screen { to_go }

pub fn point_to(tab: BrowserTab, at: Vec2) {
  (x, y) = pixel_of(tab, at)
  tab.point_at(css("canvas"), x, y)
}

// The crowd comes after the last button.
pub fn tab_to_crowd(tab: BrowserTab) { tab.press_in("How it works", "tab") }

// ## Pressing

pub type Presser = mouse | finger | enter | space

// Unlike `click`, this doesn't refuse a button that's recharging.
pub fn mouse_down_on(tab: BrowserTab, button: Str) {
  tab.point_at(button, 10, 10)
  tab.pointer_down()
}

pub fn push_down(tab: BrowserTab, button: Str, presser: Presser) {
  match presser {
    :mouse => mouse_down_on(tab, button)
    :finger => tab.finger_down(button, 10, 10, finger: 2)
    :enter | :space => {
      tab.focus(button)
      tab.key_down(presser.name)
    }
  }

  wait(100ms)
}

pub fn let_up(tab: BrowserTab, presser: Presser) {
  match presser {
    :mouse => tab.pointer_up()
    :finger => tab.finger_up(finger: 2)
    :enter | :space => {
      tab.key_repeat(presser.name)
      tab.key_up(presser.name)
    }
  }

  wait(100ms)
}

// Begins a haul to the right from the middle of the field, and meanwhile works one control.
pub fn use_while_hauling(tab: BrowserTab, button: Str, key: Str) {
  (x, y) = pixel_of(tab, vec2(64, 36))
  (hauls_by, uses_by) = each(("finger", "key"), ("finger", "finger"), ("space", "mouse"))
  if hauls_by == "finger" {
    tab.finger_down(css("canvas"), x, y)
    wait(200ms)
    tab.finger_move(css("canvas"), x + 400, y)
  } else {
    tab_to_crowd(tab)
    tab.key_down("space")
    tab.key_down("right")
  }

  match uses_by {
    "key" => tab.press(key)
    "finger" => {
      tab.finger_down(button, 10, 10, finger: 2)
      tab.finger_up(finger: 2)
    }
    else => tab.click(button)
  }

  // A hand that had let go would have jumped ahead or stopped. This one has gone 12 cells.
  wait(900ms)
  draw_frame(tab)
  expect has_ring_at(tab, x + 120, y)
}

// ## Crossing

pub fn haul(tab: BrowserTab, stops: [Vec2], time_for_each: Duration) {
  point_to(tab, stops[0])
  tab.pointer_down()
  for stop in stops {
    point_to(tab, stop)
    wait(time_for_each)
  }

  tab.pointer_up()
  wait(100ms)
}

pub fn nose(tab: BrowserTab) -> F32 { F32(114 - to_go(tab)) }

// Sounds the siren, and hauls the gaps from behind the ambulance round to its nose.
pub fn haul_round(tab: BrowserTab) {
  x = nose(tab)
  tab.press("s")
  haul(
    tab,
    [vec2(x - 11, 36), vec2(x - 9, 40), vec2(x, 40), vec2(x + 2, 36), vec2(x + 5, 36)],
    700ms,
  )
}

// Has the autopilot finish the round, and then keeps it from going on to the next.
pub fn arrive(tab: BrowserTab) {
  tab.press("a")
  while to_go(tab) > 0 { wait(500ms) }
  tab.press("a")
  wait(1s)
}
