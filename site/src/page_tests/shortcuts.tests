// The keyboard shortcuts, and where the page shows them.
import test_tabs { BrowserTab, css, wait }
import ../controls { commands }
import ./helpers/playing { tab_to_crowd }
import ./helpers/screen { button_for, is_on, open_game, score, shown_district, shown_heading }

with test_tabs

// Holds a key until it has repeated once.
fn hold_key(tab: BrowserTab, key: Str) {
  tab.key_down(key)
  wait(200ms)
  tab.key_repeat(key)
  wait(200ms)
  tab.key_up(key)
}

test "every shortcut acts once, wherever the focus is and however long it's held" {
  set_time_limit(20m)
  tab = open_game()
  controls: List<Text> = [
    "District", "Siren", "Horn", "Autopilot", "Close-up", "Start over", "How it works", "Back",
  ]
  for place in controls + [css("canvas")] {
    for command in commands {
      (district, was_on_autopilot) = (shown_district(tab), is_on(tab, "Autopilot"))
      was_close_up = is_on(tab, "Close-up")
      if tab.is_enabled(place) { tab.focus(place) }
      hold_key(tab, command.keys)

      match command.id {
        :steer(heading) => expect shown_heading(tab) == [button_for(heading)]
        :siren => expect tab.is_disabled("Siren")
        :horn => expect tab.is_disabled("Horn")
        :autopilot => expect is_on(tab, "Autopilot") != was_on_autopilot
        :close_up => expect is_on(tab, "Close-up") != was_close_up
        :restart => expect tab.is_enabled("Siren") and shown_district(tab) == district
        :next => expect shown_district(tab) == district.next()
        :help => tab.click("Back to the crowd")
      }
    }
  }
}

test "N goes on by one district, however long it's held" {
  set_time_limit(4m)
  tab = open_game()
  hold_key(tab, "n")
  expect tab.value("District") == "park"
}

test "after a district is chosen from the list, N goes to the one after it" {
  set_time_limit(4m)
  tab = open_game()
  tab.focus("District")
  tab.type("District", "Festival Park")
  wait(200ms)
  tab.press("n")
  wait(200ms)
  expect tab.value("District") == "bridges"
}

test "a key that's pressed with Ctrl or Alt is left to the browser" {
  set_time_limit(4m)
  tab = open_game()
  tab_to_crowd(tab)
  for keys in ["ctrl+space", "ctrl+a", "alt+n"] { tab.press(keys) }
  wait(1500ms)
  expect shown_district(tab) == :market and score(tab) == ["101", "0:00"]
  expect not is_on(tab, "Autopilot")
}

test "each button's tooltip and the help give the right key" {
  set_time_limit(4m)
  tab = open_game()
  for (button, tip, key) in [
    ("Siren", "Sweep pockets toward the lamps", "S"),
    ("Horn", "Shoo tiles off the lamps", "H"),
    ("Autopilot", "Watch it play itself", "A"),
    ("Close-up", "Close-up", "Z"),
    ("Start over", "Start over", "R"),
    ("How it works", "How it works", "?"),
    ("Ahead", "Ahead", "W"),
    ("Left", "Left", "Q"),
    ("Right", "Right", "E"),
    ("Back", "Back", "X"),
  ] {
    expect tab.attribute(button, "data-tip") == tip
      and tab.attribute(button, "data-tip-keys") == key
  }

  tab.press("?")
  expect tab.has_text(css("dialog"), "or with W, Q, E and X. The ambulance never turns.")
  expect tab.texts(css("dialog kbd.shortcut")).join(" ") == "W Q E X S H A Z R N ?"
}
