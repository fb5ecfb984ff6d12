// Pressing on the crowd and hauling its gaps.
import shading { vec2 }
import test_tabs { BrowserTab, css, wait }
import ../round { Round }
import ./helpers/canvas {
  color_of, draw_frame, has_ring_at, is_far_from, is_fiery, is_red, pixel_of, tiles_aged,
}
import ./helpers/playing { nose_on_straight_course, point_to, tab_to_crowd }
import ./helpers/screen { advice, is_on, open_game, score }

with test_tabs

// ## What a haul does

test "gaps that are dragged to the nose move the ambulance, and the census stays the same" {
  set_time_limit(4m)
  tab = open_game(1300, 840)
  point_to(tab, vec2(85, 36))
  tab.pointer_down()
  wait(100ms)
  point_to(tab, vec2(16, 36))
  wait(8500ms)
  draw_frame(tab)

  nose = nose_on_straight_course(tab)
  expect nose >= 16 and score(tab)[1] == "0:08"
  expect is_red(color_of(tab, vec2(nose - 6, 36)))
  expect tab.texts(css(".census")) == ["8,474 tiles · 334 gaps · at most 6 neighbors"]
  expect advice(tab).contains("come out on the far side")

  tab.pointer_up()
  tab.press("r")
  wait(200ms)
  expect score(tab) == ["101", "0:00"]
}

// Pressing in one place finds too few gaps for a hollow, so this gathers them along the way.
test "a drag leaves a glowing trail, and a hollow under the pointer, inside a ring" {
  set_time_limit(4m)
  (tab, center) = (open_game(1300, 840), vec2(35.5, 41.5))
  point_to(tab, vec2(100, 41.5))
  tab.pointer_down()
  wait(100ms)
  point_to(tab, center)
  wait(6s)
  draw_frame(tab)

  middle = [vec2(0, 0), vec2(1, 0), vec2(-1, 0), vec2(0, 1), vec2(0, -1)]
  expect middle.count(offset => color_of(tab, center + offset).r < 110) >= 3
  expect [vec2(8, 0), vec2(0, -8)].all(offset => color_of(tab, center + offset).g > 190)
  expect [46.5, 48.5, 50.5].count(x => is_fiery(color_of(tab, vec2(F32(x), 41.5)))) >= 2
}

test "a press where nothing can move says why" {
  set_time_limit(4m)
  tab = open_game()
  tab.type("District", "Cooling Glass")
  wait(200ms)

  glass = Round(:glass, 2)
  recent = tiles_aged(glass, 0, 20)
  frozen = tiles_aged(glass, 100, 100_000).first_where(spot => is_far_from(spot, recent, 16))
  point_to(tab, (frozen else panic("there's no continent")).center())
  tab.pointer_down()
  wait(500ms)
  expect advice(tab) == "Nothing here has room to move. Start from a pocket that glows."
}

test "a hand that trails after the pointer is tied to it by a line" {
  set_time_limit(4m)
  tab = open_game(1300, 840)
  point_to(tab, vec2(40, 5.5))
  tab.pointer_down()
  wait(500ms)
  point_to(tab, vec2(70, 5.5))
  draw_frame(tab)
  expect color_of(tab, vec2(60.5, 5.5)).g > 170 and color_of(tab, vec2(72.5, 5.5)).g < 170
}

// ## Where a press lands

test "a press grabs where it lands, whether or not it's dragged away before the next frame" {
  set_time_limit(5m)
  (is_finger, pause) = (each(false, true), each(0ms, 100ms))
  tab = open_game(1300, 840)
  ((x, y), (far_x, _)) = (pixel_of(tab, vec2(30, 36)), pixel_of(tab, vec2(60, 36)))
  if is_finger {
    tab.finger_down(css("canvas"), x, y)
    wait(pause)
    tab.finger_move(css("canvas"), far_x, y)
  } else {
    tab.point_at(css("canvas"), x, y)
    tab.pointer_down()
    wait(pause)
    tab.point_at(css("canvas"), far_x, y)
  }

  // After a second the hand has gone 12 cells. Its line shows between the route's dashes.
  wait(900ms)
  draw_frame(tab)
  expect has_ring_at(tab, x + 120, y)
  expect color_of(tab, vec2(56.2, 36)).g > 170 and color_of(tab, vec2(62.2, 36)).g < 170
}

test "a quick press grabs where it lands when the picture is turned, and in a close-up" {
  set_time_limit(5m)
  tab = open_game(740, 1500)
  if each(false, true) {
    // This narrower window's close-up has ten pixels to a cell too.
    tab.resize(311, 900)
    tab.press("z")
    wait(4s)
  }

  tab.finger_down(css("canvas"), 150, 350)
  tab.finger_move(css("canvas"), 150, 50)
  wait(900ms)
  draw_frame(tab)
  expect has_ring_at(tab, 150, 230)
}

test "a tap that begins and ends between two frames starts the clock" {
  set_time_limit(4m)
  tab = open_game()
  tab.finger_down(css("canvas"), 300, 100)
  tab.finger_up()
  wait(1500ms)
  expect score(tab)[1] == "0:01"
}

// ## Two fingers

test "a finger that lands just as another lifts grabs where it lands" {
  set_time_limit(4m)
  tab = open_game(1300, 840)
  (x, y) = pixel_of(tab, vec2(64, 10))
  tab.finger_down(css("canvas"), 200, 600)
  wait(500ms)
  tab.finger_up()
  tab.finger_down(css("canvas"), x, y, finger: 2)
  wait(500ms)
  draw_frame(tab)
  expect [vec2(72, 10), vec2(56, 10)].all(at => color_of(tab, at).g > 190)
}

test "a second finger doesn't disturb the first one's hold" {
  set_time_limit(4m)
  tab = open_game(1300, 840)
  (x, y) = pixel_of(tab, vec2(64, 10))
  tab.finger_down(css("canvas"), x, y)
  tab.finger_down(css("canvas"), 200, 600, finger: 2)
  tab.finger_up(finger: 2)
  wait(500ms)
  draw_frame(tab)
  expect color_of(tab, vec2(72, 10)).g > 190
}

test "a second finger doesn't make the hand let go of a haul" {
  set_time_limit(4m)
  tab = open_game(1300, 840)
  ((x, y), (far_x, _)) = (pixel_of(tab, vec2(30, 5.5)), pixel_of(tab, vec2(100, 5.5)))
  tab.finger_down(css("canvas"), x, y)
  wait(500ms)
  tab.finger_move(css("canvas"), far_x, y)
  tab.finger_down(css("canvas"), 200, 600, finger: 2)
  wait(500ms)
  draw_frame(tab)

  // The hand is still on its way, so this is on the line that ties it to the first finger.
  expect color_of(tab, vec2(60.5, 5.5)).g > 170
}

// ## The keyboard

fn hold_arrow(tab: BrowserTab, arrow: Str, time: Duration) {
  tab.key_down(arrow)
  wait(time)
  tab.key_up(arrow)
}

test "gaps can be hauled to the nose with the keyboard alone" {
  set_time_limit(4m)
  tab = open_game()
  tab_to_crowd(tab)
  hold_arrow(tab, "right", 700ms)
  tab.key_down("space")
  hold_arrow(tab, "left", 5800ms)
  wait(3s)
  expect nose_on_straight_course(tab) >= 16 and score(tab)[1] == "0:08"
}

test "each arrow takes the hand its own way on the screen, even when the picture is turned" {
  set_time_limit(5m)
  (width, height) = each((1300, 840), (740, 1500))
  tab = open_game(width, height)
  canvas = tab.bounding_box(css("canvas"))
  var x = canvas.width / 2, y = canvas.height / 2
  tab_to_crowd(tab)
  tab.key_down("space")

  // A closed hand goes 12 cells in a second.
  for (arrow, dx, dy) in [("up", 0, -120), ("right", 120, 0), ("down", 0, 120), ("left", -120, 0)] {
    hold_arrow(tab, arrow, 1s)
    (x, y) = (x + F64(dx), y + F64(dy))
    draw_frame(tab)
    expect has_ring_at(tab, x, y)
  }
}

test "the space bar takes over, and the hand opens when it's let go or the focus leaves" {
  set_time_limit(4m)
  tab = open_game()
  tab.press("a")
  tab_to_crowd(tab)
  tab.key_down("space")
  wait(200ms)
  expect not is_on(tab, "Autopilot")

  // The autopilot can't be switched on while the hand is pressed.
  if each(true, false) { tab.key_up("space") } else { tab.focus("Close-up") }
  tab.press("a")
  wait(200ms)
  expect is_on(tab, "Autopilot")
}
