// The help, and what waits while it is open.
import test_tabs { css, wait }
import ./helpers/screen { is_on, open_game, score, shown_district, shown_heading }

with test_tabs

test "the help gives this district's limit, and the clock waits while it's open" {
  set_time_limit(4m)
  tab = open_game()
  tab.press("n")
  tab.press("s")
  wait(1500ms)
  tab.click("How it works")
  expect tab.has_text(css("dialog"), "at most 5 of the 8 cells")
  wait(3s)
  tab.click("Back to the crowd")
  expect score(tab)[1] == "0:01"
  wait(1s)
  expect score(tab)[1] == "0:02"
}

test "on a phone, the help has the key to the colors, and explains steering and the horn" {
  set_time_limit(4m)
  tab = open_game(370, 800)
  tab.click("How it works")
  expect tab.is_visible(css("dialog .ramp")) and tab.has_text(css("dialog"), "just moved")
  expect 0 < tab.bounding_box(css("dialog .ramp")).y < 700
  expect tab.has_text(css("dialog"), "Steer ahead, left, right or back")
  expect tab.has_text(css("dialog"), "The horn (H) shoos tiles off the lamps")
  expect not tab.overflows_horizontally(css("dialog"))
}

test "steering does nothing while the help is open" {
  set_time_limit(4m)
  tab = open_game()
  tab.press("?")
  tab.press("q")
  wait(200ms)
  tab.click("Back to the crowd")
  wait(200ms)
  expect shown_heading(tab) == ["Ahead"]
}

test "H does nothing while the help is open, or when it closes" {
  set_time_limit(4m)
  tab = open_game()
  tab.press("?")
  tab.press("h")
  wait(200ms)
  tab.click("Back to the crowd")
  wait(1500ms)
  expect tab.is_enabled("Horn") and score(tab)[1] == "0:00"
}

test "S, N, A, Z and R do nothing while the help is open, or when it closes" {
  set_time_limit(4m)
  tab = open_game()
  for key in ["?", "s", "n", "a", "z", "escape"] { tab.press(key) }
  wait(1s)
  expect shown_district(tab) == :market and score(tab) == ["101", "0:00"]
  expect tab.is_enabled("Siren") and not is_on(tab, "Autopilot") and not is_on(tab, "Close-up")

  tab.press("s")
  wait(1500ms)
  for key in ["?", "r", "escape"] { tab.press(key) }
  wait(200ms)
  expect score(tab)[1] == "0:01" and tab.is_disabled("Siren")
  wait(1s)
  expect score(tab)[1] == "0:02"
}

test "no shortcut works while the help is open, even once Tab has taken the focus out of it" {
  set_time_limit(4m)
  tab = open_game()

  // Only a real browser lets the focus out, and measuring moves the test to one.
  _ = tab.bounding_box(css("canvas"))
  for key in ["?", "tab", "tab"] { tab.press(key) }
  expect tab.is_visible(css("dialog")) and tab.count(css("dialog:focus-within")) == 0
  for key in ["q", "h", "s", "z"] { tab.press(key) }
  tab.click("Back to the crowd")
  wait(200ms)
  expect shown_heading(tab) == ["Ahead"] and not is_on(tab, "Close-up")
  expect tab.is_enabled("Horn") and tab.is_enabled("Siren")
}
