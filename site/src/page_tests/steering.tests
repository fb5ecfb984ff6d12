// Steering, by the keys and the four arrow buttons.
import shading { vec2 }
import test_tabs { BrowserTab, css, wait }
import ../grid { Heading, Spot }
import ./helpers/canvas { color_of, draw_frame, is_amber, is_green, is_red }
import ./helpers/playing { haul, haulers_and_pressers, let_up, push_down, use_while_hauling }
import ./helpers/screen { advice, button_for, is_on, open_game, score, shown_heading }

with test_tabs

test "the keys and the buttons steer, which starts neither the clock nor the autopilot" {
  set_time_limit(4m)
  tab = open_game()
  expect shown_heading(tab) == ["Ahead"]
  for (key, button) in [("q", "Left"), ("e", "Right"), ("x", "Back"), ("w", "Ahead")] {
    tab.press(key)
    wait(200ms)
    expect shown_heading(tab) == [button]
  }

  tab.click("Left")
  wait(200ms)
  expect shown_heading(tab) == ["Left"]
  tab.press_in("Back", "enter")
  wait(12s)
  expect shown_heading(tab) == ["Back"] and not is_on(tab, "Autopilot")
  expect score(tab) == ["101", "0:00"]
  tab.press("r")
  wait(200ms)
  expect shown_heading(tab) == ["Ahead"]
}

test "steering by a key, a second finger or the mouse doesn't drop a haul" {
  set_time_limit(5m)
  tab = open_game(1300, 840)
  (hauler, presser) = each(haulers_and_pressers)
  use_while_hauling(tab, "Right", hauler, presser)
  expect shown_heading(tab) == ["Right"]
}

test "letting go of a steering button doesn't undo a later change of heading" {
  set_time_limit(4m)
  tab = open_game()
  push_down(tab, "Left", :mouse)
  wait(200ms)
  tab.press("w")
  let_up(tab, "Left", :mouse)
  wait(200ms)
  expect shown_heading(tab) == ["Ahead"]
}

// ## The buttons' arrows

// The way that a button's arrow points, going by its icon's outline.
fn arrow_on(tab: BrowserTab, button: Str) -> Text {
  match tab.attribute(css("[aria-label={button}] path"), "d") else "" {
    "M5 12l7-7 7 7M12 19V5" => "up"
    "M5 12h14M12 5l7 7-7 7" => "right"
    "M12 5v14M19 12l-7 7-7-7" => "down"
    "M12 19l-7-7 7-7M19 12H5" => "left"
    else => panic("that's no arrow")
  }
}

test "the buttons' arrows follow the screen's shape" {
  set_time_limit(4m)
  tab = open_game()
  (wide, tall) = ("right down left up", "up right down left")
  for (width, height, arrows) in [
    (1300, 840, wide),
    (370, 800, tall),
    (667, 375, wide),
    (820, 1180, tall),
  ] {
    tab.resize(width, height)
    wait(200ms)
    expect Heading.all.map(heading => arrow_on(tab, button_for(heading))).join(" ") == arrows
  }
}

test "the steering buttons read left, up, down and right on every screen, and Tab goes the same way" {
  set_time_limit(4m)
  tab = open_game()
  (wide, tall) = ("Back Left Right Ahead", "Left Ahead Back Right")
  for (width, height, order) in [(1300, 840, wide), (390, 800, tall), (667, 375, wide)] {
    tab.resize(width, height)
    wait(200ms)
    buttons = Heading.all.map(button_for).sorted_by(button => tab.bounding_box(button).x)
    expect buttons.join(" ") == order
    expect buttons.map(button => arrow_on(tab, button)).join(" ") == "left up down right"
    for k in 1..4 {
      tab.press_in(buttons[k - 1], "tab")
      expect tab.is_focused(buttons[k])
    }
  }
}

// ## The lamps

test "heading right, the lamps are below on a wide screen, and to the right on a tall one" {
  set_time_limit(5m)
  is_tall = each(false, true)
  tab = if is_tall { open_game(740, 1500) } else { open_game(1300, 840) }
  tab.press("e")
  draw_frame(tab)

  canvas = tab.bounding_box(css("canvas"))
  expect (canvas.height > canvas.width) == is_tall
  lamps = List.filled_by(9, k => color_of(tab, Spot { x: 4 + k, y: 38 }.center()))
  expect lamps.all(color => is_red(color) or is_green(color))
  expect arrow_on(tab, "Right") == if is_tall { "right" } else { "down" }
}

test "backed up to the edge, the lamps are amber, and the advice is to steer" {
  set_time_limit(5m)
  tab = open_game(1300, 840)
  tab.press("x")
  while score(tab)[0] != "105" {
    haul(tab, [vec2(60, 30), vec2(30, 30), vec2(12, 31), vec2(2, 31), vec2(0, 36), vec2(0, 36)], 2s)
  }

  wait(1s)
  draw_frame(tab)
  expect score(tab)[0] == "105" and advice(tab) == "There’s no way through here. Steer another way."
  expect [34, 35, 36, 37].all(y => is_amber(color_of(tab, Spot { x: -1, y }.center())))
  expect is_red(color_of(tab, vec2(3, 36)))
}
