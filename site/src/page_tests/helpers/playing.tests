// Plays the game as a person does.
import shading { Vec2, vec2 }
import test_tabs { BrowserTab, css, wait }
import ./canvas { draw_frame, has_ring_at, pixel_of }
import ./screen { score, to_go }

pub fn point_to(tab: BrowserTab, at: Vec2) {
  (x, y) = pixel_of(tab, at)
  tab.point_at(css("canvas"), x, y)
}

// The crowd comes after the last button.
pub fn tab_to_crowd(tab: BrowserTab) { tab.press_in("How it works", "tab") }

// ## Pressing

// What works a button. Enter and the space bar give it the focus first, and its shortcut doesn't.
pub type Presser = mouse | finger | enter | space | shortcut

table shortcut_for(button: Str) -> Str {
  "Siren" => "s"
  "Horn"  => "h"
  "Ahead" => "w"
  "Left"  => "q"
  "Right" => "e"
  "Back"  => "x"
  else    => panic("a haul has no need of that button")
}

// Unlike `click`, this doesn't refuse a button that's recharging.
pub fn push_down(tab: BrowserTab, button: Str, presser: Presser) {
  match presser {
    :mouse => {
      tab.point_at(button, 10, 10)
      tab.pointer_down()
    }
    :finger => tab.finger_down(button, 10, 10, finger: 2)
    :enter | :space => {
      tab.focus(button)
      tab.key_down(presser.name)
    }
    :shortcut => tab.key_down(shortcut_for(button))
  }
}

pub fn let_up(tab: BrowserTab, button: Str, presser: Presser) {
  match presser {
    :mouse => tab.pointer_up()
    :finger => tab.finger_up(finger: 2)
    :enter | :space => {
      tab.key_repeat(presser.name)
      tab.key_up(presser.name)
    }
    :shortcut => tab.key_up(shortcut_for(button))
  }
}

// Begins a haul to the right from the middle of the field, by a finger or else by the space bar.
// Meanwhile it works one button, and expects the haul to go on.
pub fn use_while_hauling(tab: BrowserTab, button: Str, hauler: Presser, presser: Presser) {
  (x, y) = pixel_of(tab, vec2(64, 36))
  if hauler == :finger {
    tab.finger_down(css("canvas"), x, y)
    wait(200ms)
    tab.finger_move(css("canvas"), x + 400, y)
  } else {
    tab_to_crowd(tab)
    tab.key_down("space")
    tab.key_down("right")
  }

  push_down(tab, button, presser)
  let_up(tab, button, presser)

  // A hand that had let go would have jumped ahead or stopped. This one has gone 12 cells.
  wait(900ms)
  draw_frame(tab)
  expect has_ring_at(tab, x + 120, y)
}

// The ways to haul and to work a button at the same time.
pub const haulers_and_pressers: List<(Presser, Presser)> = [
  (:finger, :shortcut), (:finger, :finger), (:space, :mouse),
]

// ## Crossing

pub fn haul(tab: BrowserTab, stops: [Vec2], time_for_each: Duration) {
  point_to(tab, stops[0])
  tab.pointer_down()
  for stop in stops {
    point_to(tab, stop)
    wait(time_for_each)
  }

  tab.pointer_up()
  wait(100ms)
}

// The column just ahead of the ambulance. It's worked out from "To go", so it's right only on a
// straight course, and only while the ambulance keeps to its lane.
pub fn nose_on_straight_course(tab: BrowserTab) -> F32 { F32(114 - to_go(tab)) }

// Sounds the siren, and hauls the gaps from behind the ambulance round to its nose.
fn haul_round(tab: BrowserTab) {
  x = nose_on_straight_course(tab)
  tab.press("s")
  haul(
    tab,
    [vec2(x - 11, 36), vec2(x - 9, 40), vec2(x, 40), vec2(x + 2, 36), vec2(x + 5, 36)],
    700ms,
  )
}

pub fn cross_straight_course_by_hand(tab: BrowserTab) {
  while to_go(tab) > 0 { haul_round(tab) }
}

// Crosses Night Market, where there has to be no faster time yet.
pub fn expect_crossing_by_hand_sets_best(tab: BrowserTab) {
  cross_straight_course_by_hand(tab)
  time = score(tab)[1]
  expect tab.is_visible("That’s your best here.")

  tab.reload()
  wait(200ms)
  expect score(tab) == ["101", "0:00", time]
}

pub fn wait_for_arrival(tab: BrowserTab) {
  while to_go(tab) > 0 { wait(500ms) }
}

// Has the autopilot finish the round, and then keeps it from going on to the next.
pub fn cross_by_autopilot(tab: BrowserTab) {
  tab.press("a")
  wait_for_arrival(tab)
  tab.press("a")
  wait(1s)
}
