// The horn, by its key and its button.
import shading { Vec2, vec2 }
import test_tabs { css, wait }
import ./helpers/canvas { color_of, draw_frame, is_white }
import ./helpers/playing {
  haulers_and_pressers, let_up, push_down, tab_to_crowd, use_while_hauling,
}
import ./helpers/screen { is_on, open_game, percent_filled, score, shown_heading }

with test_tabs

test "H starts the clock, does nothing while the horn recharges, and keeps the autopilot off" {
  set_time_limit(4m)
  tab = open_game()
  expect tab.is_enabled("Horn") and percent_filled(tab, "Horn") == 100
  tab.press("h")
  wait(1s)
  expect tab.is_disabled("Horn") and percent_filled(tab, "Horn") == 50 and tab.is_enabled("Siren")

  tab.press("h")
  wait(900ms)
  expect tab.is_disabled("Horn") and percent_filled(tab, "Horn") == 95 and score(tab)[1] == "0:01"
  for _ in 0..11 {
    wait(100ms)
    expect tab.is_enabled("Horn")
  }

  tab.press("h")
  wait(100ms)
  expect tab.is_disabled("Horn") and percent_filled(tab, "Horn") == 5
  wait(12s)
  expect not is_on(tab, "Autopilot") and score(tab)[1] == "0:15"

  tab.press("h")
  tab.press("r")
  wait(100ms)
  expect tab.is_enabled("Horn") and score(tab)[1] == "0:00"
}

test "the horn flashes briefly along the leading side, and no other" {
  set_time_limit(5m)
  tab = open_game(1300, 840)

  // These points are between the lamps, which are drawn over the flash.
  nose_side: List<Vec2> = List.filled_by(3, k => vec2(13.5, 35 + F32(k)))
  right_side: List<Vec2> = List.filled_by(8, k => vec2(5 + F32(k), 38.5))
  for (key, lit) in [("w", nose_side), ("e", right_side)] {
    tab.press(key)
    tab.press("h")
    draw_frame(tab)
    expect (nose_side + right_side).filter(at => is_white(color_of(tab, at))) == lit
    wait(400ms)
    draw_frame(tab)
    expect not lit.any(at => is_white(color_of(tab, at)))
    wait(2s)
  }
}

test "the horn sounds by a key, a second finger or the mouse, and doesn't drop a haul" {
  set_time_limit(5m)
  tab = open_game(1300, 840)
  tab.press("q")
  (hauler, presser) = each(haulers_and_pressers)
  use_while_hauling(tab, "Horn", hauler, presser)
  expect tab.is_disabled("Horn") and shown_heading(tab) == ["Left"]
}

test "one press of the Horn button is one blast, and one that came too soon is none" {
  set_time_limit(4m)
  tab = open_game()
  if each(false, true) { tab.press("h") }
  wait(500ms)
  push_down(tab, "Horn", :mouse)
  wait(100ms)
  expect tab.is_disabled("Horn")
  wait(3s)
  let_up(tab, "Horn", :mouse)
  wait(100ms)
  expect tab.is_enabled("Horn")
}

test "the Horn button keeps the focus as it recharges, and doesn't take it from the crowd" {
  set_time_limit(4m)
  tab = open_game()
  tab.focus("Horn")
  for key in ["enter", "space"] {
    wait(2100ms)
    tab.press(key)
    wait(100ms)
    expect tab.is_disabled("Horn")
  }

  tab_to_crowd(tab)
  push_down(tab, "Horn", :mouse)
  let_up(tab, "Horn", :mouse)
  expect tab.is_focused(css("canvas"))
}

test "with the autopilot on, H sounds the horn, and the autopilot drives on" {
  set_time_limit(4m)
  tab = open_game()
  tab.press("a")
  wait(1s)
  tab.press("h")
  wait(200ms)
  expect tab.is_disabled("Horn") and is_on(tab, "Autopilot")
}
