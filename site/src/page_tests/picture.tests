// What the canvas shows.
import shading { vec2 }
import test_tabs { css, wait }
import ../grid { Spot }
import ../round { Round }
import ./helpers/canvas {
  cell_size, color_of, draw_frame, is_dark, is_far_from, is_fiery, is_green, is_icy, is_red,
  is_watery, is_white, tiles_aged,
}
import ./helpers/screen { is_on, open_game, score, shown_district }

with test_tabs

// ## The crowd and the ambulance

// The page's first round as it begins, which is the same on every visit.
fn first_round() -> Round { Round(:market, 1) }

test "frozen tiles are icy, lively ones are fiery, and gaps are dark" {
  set_time_limit(4m)
  (tab, round) = (open_game(), first_round())
  draw_frame(tab)

  // These spots are far enough from any recent hop to be out of its glow.
  recent = tiles_aged(round, 0, 10)
  quiet = tiles_aged(round, 100, 100_000).filter(spot => is_far_from(spot, recent))
  lone_gaps = round.crowd.field.gaps().filter(spot => is_far_from(spot, recent))
  for spot in quiet[..5] { expect is_icy(color_of(tab, spot.center())) }
  for spot in lone_gaps[..5] { expect is_dark(color_of(tab, spot.center())) }

  // One or two of these may have hopped away since.
  expect tiles_aged(round, 1, 1.5)[..10].count(spot => is_fiery(color_of(tab, spot.center()))) >= 8
}

test "the ambulance stands at the start, and its bay and the hospital at the far end" {
  set_time_limit(4m)
  tab = open_game(1300, 840)
  draw_frame(tab)
  expect is_red(color_of(tab, vec2(7, 36))) and is_white(color_of(tab, vec2(5.2, 36)))
  expect is_green(color_of(tab, vec2(109.5, 34))) and is_green(color_of(tab, vec2(123.5, 36)))

  // The route is dashed, with a dash at the start of every third cell.
  expect color_of(tab, vec2(69.5, 36)).g > color_of(tab, vec2(68.2, 36)).g + 40
}

test "the lamps ahead of the ambulance are red over a tile, and green over a gap" {
  set_time_limit(4m)
  tab = open_game(1300, 840)

  // As the fourth round of a visit, the park begins with one frozen gap ahead of the nose.
  expect Round(:park, 4).crowd.field.at(Spot { x: 13, y: 36 }) == :gap
  tab.press("r")
  tab.press("r")
  tab.press("n")
  draw_frame(tab)
  expect [34, 35, 37].all(y => is_red(color_of(tab, Spot { x: 13, y }.center())))
  expect is_green(color_of(tab, Spot { x: 13, y: 36 }.center()))
}

// ## Scenery

test "stalls, trees, water and columns are drawn where their walls are" {
  set_time_limit(5m)
  tab = open_game(1300, 840)
  draw_frame(tab)
  expect color_of(tab, vec2(25, 18.5)).r > 130 and color_of(tab, vec2(25.8, 18.5)).r < 70

  tab.press("n")
  draw_frame(tab)
  (tree, pond) = (color_of(tab, vec2(18, 14)), color_of(tab, vec2(59, 32)))
  expect tree.g > tree.r and tree.g > tree.b and pond.r < 60 and pond.b < 70
  expect pond.b > color_of(tab, vec2(-0.5, 1)).b + 5 and color_of(tab, vec2(58.25, 32)).r > 90
  expect tab.has_text(css(".census"), "at most 5 neighbors")

  tab.type("District", "The Colonnade")
  draw_frame(tab)
  column = color_of(tab, vec2(34, 24))
  expect column.r > 150 and 0 < column.b - column.r < 30
}

test "the river runs under three bridges, the middle one is shut, and the line goes round it" {
  set_time_limit(4m)
  tab = open_game(1300, 840)
  tab.type("District", "Three Bridges")
  draw_frame(tab)

  // No frame closes the river off, at the field's edges or beside a bridge.
  for y in [0.2, 18.6, 28.4, 31.6, 40.4, 48.6, 65.4, 71.8] {
    expect is_watery(color_of(tab, vec2(58.5, F32(y))))
  }

  for y in [19, 27, 32, 39, 49, 64] { expect color_of(tab, Spot { x: 55, y }.center()).r > 150 }
  expect is_white(color_of(tab, vec2(64, 36))) and is_red(color_of(tab, vec2(64, 34.5)))

  // There's a dash where the line goes left, and one on the narrow bridge.
  expect color_of(tab, vec2(46.5, 32.5)).g > color_of(tab, vec2(45.5, 32.5)).g + 40
  expect color_of(tab, vec2(56.5, 25)).g > color_of(tab, vec2(56.5, 24.5)).g + 40
}

// ## The lens

test "a close-up enlarges the ambulance" {
  set_time_limit(4m)
  tab = open_game()
  tab.click("Close-up")
  wait(2s)
  draw_frame(tab)

  // The canvas now spans 42% as many cells, and the cross is 8 of them from its left edge.
  canvas = tab.bounding_box(css("canvas"))
  expect is_red(tab.color_at(css("canvas"), 8 * cell_size(canvas) / 0.42, canvas.height / 2))
}

test "the close-up stays on from round to round, but not after a reload" {
  set_time_limit(4m)
  tab = open_game()
  for key in ["z", "r", "n"] {
    tab.press(key)
    wait(200ms)
    expect is_on(tab, "Close-up")
  }

  expect shown_district(tab) == :park
  tab.reload()
  wait(200ms)
  expect not is_on(tab, "Close-up") and shown_district(tab) == :market
}

test "on a phone the ambulance drives upward, and a finger starts the clock" {
  set_time_limit(4m)
  tab = open_game(370, 800)
  draw_frame(tab)

  canvas = tab.bounding_box(css("canvas"))
  expect canvas.height > canvas.width
  expect is_red(color_of(tab, vec2(7, 36))) and is_green(color_of(tab, vec2(123.5, 36)))

  tab.finger_down(css("canvas"), 185, 300)
  wait(1500ms)
  tab.finger_up()
  expect score(tab)[1] == "0:01"
}
