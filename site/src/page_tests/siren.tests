// The siren, by its key and its button.
import shading { vec2 }
import test_tabs { wait }
import ./helpers/canvas { color_of, draw_frame }
import ./helpers/playing { haulers_and_pressers, let_up, push_down, use_while_hauling }
import ./helpers/screen { open_game, percent_filled }

with test_tabs

test "the siren's ring closes in on the nose, and its button waits for it to recharge" {
  set_time_limit(4m)
  tab = open_game(1300, 840)
  tab.click("Siren")
  wait(900ms)
  draw_frame(tab)

  // After a second, the crest has come 11 cells in from 44.
  expect [vec2(15, 3), vec2(15, 69)].all(at => color_of(tab, at).b > 200)
  expect color_of(tab, vec2(15, 6)).b < 170
  expect tab.is_disabled("Siren")
  wait(20s)
  expect tab.is_enabled("Siren")
}

test "ten seconds after the siren sounds, its button is half filled, and the horn's is full" {
  set_time_limit(4m)
  tab = open_game()
  tab.press("s")
  wait(10s)
  expect percent_filled(tab, "Siren") == 50 and percent_filled(tab, "Horn") == 100
}

test "the siren sounds by a key, a second finger or the mouse, and doesn't drop a haul" {
  set_time_limit(5m)
  tab = open_game(1300, 840)
  (hauler, presser) = each(haulers_and_pressers)
  use_while_hauling(tab, "Siren", hauler, presser)
  expect tab.is_disabled("Siren")
}

test "a press on the Siren button that came too soon is none, and Enter then sounds it" {
  set_time_limit(4m)
  tab = open_game()
  tab.press("s")
  wait(19s)
  push_down(tab, "Siren", :mouse)
  wait(2s)
  let_up(tab, "Siren", :mouse)
  wait(200ms)
  expect tab.is_enabled("Siren")
  tab.press_in("Siren", "enter")
  wait(200ms)
  expect tab.is_disabled("Siren")
}

test "a click on the Siren button while it recharges leaves the space bar's haul going" {
  set_time_limit(4m)
  tab = open_game(1300, 840)
  tab.press("s")
  wait(200ms)
  use_while_hauling(tab, "Siren", :space, :mouse)
  expect tab.is_disabled("Siren")
}
