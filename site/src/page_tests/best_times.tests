// The best times that the browser keeps.
import shading { vec2 }
import test_tabs { BrowserTab, css, wait }
import ../field { ambulance_at }
import ../grid { Heading, Spot }
import ./helpers/playing {
  cross_straight_course_by_hand, expect_crossing_by_hand_sets_best, point_to,
}
import ./helpers/screen { button_for, open_game, score, shown_heading, to_go }

with test_tabs

// ## Showing them

test "each district shows its own best time, or none" {
  set_time_limit(4m)
  tab = open_game()
  tab.store(:local, "best-times", `{"by_district":{"park-2":65,"market":130}}`)
  tab.reload()
  wait(200ms)
  expect score(tab)[2] == "2:10"
  tab.press("n")
  wait(200ms)
  expect score(tab)[2] == "1:05"
  tab.press("n")
  wait(200ms)
  expect score(tab).size == 2
}

test "a best time from before steering is shown only if the district is as it was" {
  set_time_limit(4m)
  tab = open_game()
  times = `{"by_district":{"market":70,"park":75,"bridges":80,"colonnade":85,"glass":90}}`
  tab.store(:local, "best-times", times)
  tab.reload()
  for expected in ["101 0:00 1:10", "113 0:00", "123 0:00", "113 0:00", "101 0:00 1:30"] {
    wait(200ms)
    expect score(tab).join(" ") == expected
    tab.press("n")
  }
}

// ## Setting one

test "a person can get through, and their time is kept after a reload" {
  set_time_limit(8m)
  expect_crossing_by_hand_sets_best(open_game())
}

test "a slower crossing isn't called the best, and leaves the best time as it was" {
  set_time_limit(8m)
  tab = open_game()
  tab.store(:local, "best-times", `{"by_district":{"market":30}}`)
  cross_straight_course_by_hand(tab)
  expect tab.texts(css(".arrival > *")) == ["Through in {score(tab)[1]}", "On to Festival Park"]
  expect score(tab)[2] == "0:30"

  tab.reload()
  wait(200ms)
  expect score(tab) == ["101", "0:00", "0:30"]
}

test "best times that were cut short are set aside, and a new one is kept" {
  set_time_limit(8m)
  tab = open_game()
  tab.store(:local, "best-times", `{"by_district":{"market":7`)
  tab.reload()
  wait(200ms)
  expect score(tab) == ["101", "0:00"]
  expect_crossing_by_hand_sets_best(tab)
}

// Steers, and hauls the gaps from the opposite side round to the lamps until it's made this many
// moves. They all have to lead toward the bay, since "To go" is how it counts them.
fn drive_leg(tab: BrowserTab, edit place: Spot, heading: Heading, moves: Int) {
  (from, before) = (copy place, to_go(tab))
  tab.click(button_for(heading))
  loop {
    body = ambulance_at(place)
    (behind, ahead) = (body.beyond(heading.opposite(), 2), body.beyond(heading, 2))
    aside = if heading == :east { vec2(0, 4) } else { vec2(-6.5, 0) }
    last = body.beyond(heading, if heading == :east { 5 } else { -1 })
    tab.press("s")
    point_to(tab, behind)
    tab.pointer_down()
    for stop in [behind, behind + aside, ahead + aside, ahead, last] {
      point_to(tab, stop)
      for _ in 0..7 {
        wait(100ms)
        made = before - to_go(tab)
        place = from.shifted(heading.dx * made, heading.dy * made)
        if made >= moves { return tab.pointer_up() }
      }
    }

    tab.pointer_up()
    wait(100ms)
  }
}

test "a person can steer round the pond, and their time replaces the old course's for good" {
  set_time_limit(48m)
  tab = open_game()
  tab.store(:local, "best-times", `{"by_district":{"market":70,"park":75}}`)
  tab.press("n")
  wait(200ms)
  var place = field.start
  for (heading, moves) in [(Heading.east, 40), (:south, 6), (:east, 45), (:north, 6), (:east, 16)] {
    drive_leg(tab, edit place, heading, moves)
  }

  time = score(tab)[1]
  expect score(tab) == ["0", time, time] and tab.is_visible("That’s your best here.")
  tab.press("x")
  wait(1s)
  expect shown_heading(tab) == ["Ahead"] and score(tab)[1] == time

  tab.reload()
  wait(200ms)
  expect score(tab)[2] == "1:10"
  tab.press("n")
  wait(200ms)
  expect score(tab) == ["113", "0:00", time]
}
