import shading { vec2 }
import test_tabs { css, open_tab, wait }
import ./page_tests/helpers/canvas { color_of, draw_frame, is_dark }
import ./page_tests/helpers/playing {
  cross_by_autopilot, cross_straight_course_by_hand, wait_for_arrival,
}
import ./page_tests/helpers/screen { advice, open_game, score, shown_district, to_go }

with test_tabs

test "a browser with no GPU is told so" {
  expect open_tab("/").is_visible("This page needs WebGPU.")
}

test "the picture comes back after the GPU is lost" {
  set_time_limit(4m)
  tab = open_game()
  tab.lose_gpu(missing_for: 1s)
  wait(3s)
  draw_frame(tab)
  expect not is_dark(color_of(tab, vec2(64.5, 0.5)))
}

// The claims cover a game's own methods, and the page could still swap it for a new one.
test "the round waits while the GPU is away or the tab is hidden, and then goes on" {
  set_time_limit(4m)
  tab = open_game()
  tab.press("n")
  tab.press("s")
  wait(1300ms)
  tab.lose_gpu(missing_for: 1s)
  wait(2s)
  tab.hide()
  wait(1m)
  tab.show()
  wait(1s)
  expect tab.value("District") == "park" and score(tab)[1] == "0:02"
}

test "the page outlasts random use" {
  set_time_limit(5m)
  tab = open_game()
  tab.run_random_steps(40)
  tab.reload()
  wait(200ms)
  expect score(tab) == ["101", "0:00"]
}

test "the first screen gives the score, the census and what to do" {
  set_time_limit(4m)
  tab = open_game()
  expect score(tab) == ["101", "0:00"]
  expect tab.texts(css(".census")) == ["8,474 tiles · 334 gaps · at most 6 neighbors"]
  expect advice(tab) == "Press on a glowing pocket, and drag it to the ambulance’s lamps."
}

test "a first crossing goes as README.md says" {
  set_time_limit(8m)
  tab = open_game()
  tab.press("r")
  wait(200ms)
  expect shown_district(tab) == :market and score(tab) == ["101", "0:00"]
  tab.press("s")
  wait(5s)
  expect to_go(tab) < 101

  cross_straight_course_by_hand(tab)
  expect tab.texts(css(".arrival > *"))
    == ["Through in {score(tab)[1]}", "That’s your best here.", "On to Festival Park"]
}

test "every district shows its own census, and its limit both there and in the help" {
  set_time_limit(4m)
  tab = open_game()
  districts = [
    ("Festival Park", "7,569 tiles · 935 gaps", 5),
    ("Three Bridges", "7,868 tiles · 268 gaps", 6),
    ("The Colonnade", "7,743 tiles · 841 gaps", 5),
    ("Cooling Glass", "8,793 tiles · 207 gaps", 6),
    ("Night Market", "8,474 tiles · 334 gaps", 6),
  ]
  for (title, census, limit) in districts {
    tab.type("District", title)
    wait(200ms)
    expect tab.texts(css(".census")) == ["{census} · at most {limit} neighbors"]
    tab.click("How it works")
    expect tab.has_text(css("dialog"), "at most {limit} of the 8 cells")
    tab.click("Back to the crowd")
  }
}

test "the advice follows the round, from the first horn to arrival" {
  set_time_limit(8m)
  tab = open_game()
  tab.press("h")
  wait(200ms)
  expect advice(tab) == "Bring gaps to the lamps, until all of them are green."
  tab.press("a")
  wait(200ms)
  expect advice(tab) == "The autopilot is driving. Press on the crowd to take over."
  wait_for_arrival(tab)
  expect advice(tab) == "The ambulance got through."
}

test "the last district's card waits, with the siren disabled, and leads back to the first" {
  set_time_limit(10m)
  tab = open_game()
  tab.type("District", "Cooling Glass")
  cross_by_autopilot(tab)
  expect tab.is_visible("On to Night Market")
  wait(25s)
  expect tab.is_disabled("Siren")

  tab.click("On to Night Market")
  wait(200ms)
  expect shown_district(tab) == :market and score(tab) == ["101", "0:00"]
  expect tab.is_enabled("Siren")
}
