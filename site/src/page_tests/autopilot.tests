// When the autopilot drives, and when it gives way.
import shading { vec2 }
import test_tabs { BrowserTab, css, wait }
import ./helpers/canvas { color_of, draw_frame, is_green }
import ./helpers/playing { expect_crossing_by_hand_sets_best, point_to, wait_for_arrival }
import ./helpers/screen { is_on, open_game, score, shown_district, shown_heading }

with test_tabs

test "the autopilot gets through, green waves greet it, and the next district is offered" {
  set_time_limit(8m)
  tab = open_game()
  tab.click("Autopilot")
  wait_for_arrival(tab)
  draw_frame(tab)

  // A wave is 30 cells from the next, so one of them is somewhere on this line.
  expect (List.filled_by(15, k => vec2(110.5, 32.5 - F32(k) * 2))).any(
    at => is_green(color_of(tab, at))
  )
  expect tab.texts(css("h2")) == ["Through in {score(tab)[1]}"]
  expect tab.is_visible("With the autopilot’s help.") and score(tab).size == 2
  expect tab.is_disabled("Horn") and tab.attribute("Horn", "disabled") is not none
  tab.click("On to Festival Park")
  wait(200ms)
  expect tab.value("District") == "park" and score(tab)[0] != "0" and tab.is_enabled("Horn")
}

// ## Starting by itself

test "the autopilot's ten seconds go on while you point and zoom, but wait for the help" {
  set_time_limit(4m)
  tab = open_game()
  wait(5s)
  point_to(tab, vec2(60, 10))
  tab.press("z")
  tab.press("?")
  wait(12s)
  tab.click("Back to the crowd")
  point_to(tab, vec2(70, 10))
  wait(4s)
  expect is_on(tab, "Close-up") and not is_on(tab, "Autopilot")
  wait(2s)
  expect is_on(tab, "Autopilot")
}

test "after starting over, the autopilot waits to be asked" {
  set_time_limit(4m)
  tab = open_game()
  tab.press("r")
  wait(25s)
  expect not is_on(tab, "Autopilot")
  tab.press("a")
  wait(200ms)
  expect is_on(tab, "Autopilot")
}

test "a tap that begins and ends between two frames keeps the autopilot from starting" {
  set_time_limit(4m)
  tab = open_game()
  tab.finger_down(css("canvas"), 300, 100)
  tab.finger_up()
  wait(12s)
  expect not is_on(tab, "Autopilot")
}

// ## Taking over

test "a click that begins and ends between two frames takes over from the autopilot" {
  set_time_limit(4m)
  tab = open_game()
  tab.press("a")
  point_to(tab, vec2(60, 10))
  wait(200ms)
  expect is_on(tab, "Autopilot")
  tab.pointer_down()
  tab.pointer_up()
  wait(200ms)
  expect not is_on(tab, "Autopilot")
}

test "the autopilot steers for itself, until a person does" {
  set_time_limit(4m)
  tab = open_game()
  tab.press("x")
  tab.press("a")
  wait(200ms)
  expect is_on(tab, "Autopilot") and shown_heading(tab) == ["Ahead"]
  tab.press("q")
  wait(200ms)
  expect not is_on(tab, "Autopilot") and shown_heading(tab) == ["Left"]
}

// ## Beginning a round, once it has started by itself

fn open_game_and_read_for_a_while() -> BrowserTab {
  tab = open_game()
  wait(11s)
  expect is_on(tab, "Autopilot")
  tab
}

test "R stops a self-started autopilot, and a crossing by hand then sets a best time" {
  set_time_limit(10m)
  tab = open_game_and_read_for_a_while()
  tab.press("r")
  wait(1s)
  expect not is_on(tab, "Autopilot") and score(tab) == ["101", "0:00"]
  wait(15s)
  expect not is_on(tab, "Autopilot")
  expect_crossing_by_hand_sets_best(tab)
}

test "N stops a self-started autopilot, and so does the button on its arrival card" {
  set_time_limit(10m)
  tab = open_game_and_read_for_a_while()
  if each(true, false) {
    tab.press("n")
  } else {
    wait_for_arrival(tab)
    tab.click("On to Festival Park")
  }

  wait(1s)
  expect shown_district(tab) == :park
  expect not is_on(tab, "Autopilot") and score(tab) == ["113", "0:00"]
}

test "a self-started autopilot goes on to the next district, where the list still stops it" {
  set_time_limit(10m)
  tab = open_game_and_read_for_a_while()
  while shown_district(tab) != :park { wait(500ms) }
  wait(2s)
  expect is_on(tab, "Autopilot") and score(tab)[1] != "0:00"

  tab.type("District", "Three Bridges")
  wait(1s)
  expect not is_on(tab, "Autopilot") and score(tab) == ["123", "0:00"]
  tab.type("District", "Night Market")
  wait(200ms)
  expect score(tab) == ["101", "0:00"]
}
