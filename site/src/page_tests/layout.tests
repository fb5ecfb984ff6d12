// How the page fits its window.
import random
import shading { vec2 }
import test_tabs { BoundingBox, BrowserTab, css, wait }
import ../district { District }
import ../status
import ./helpers/canvas { pixel_in }
import ./helpers/playing { cross_by_autopilot }
import ./helpers/screen { advice, open_game, score, shown_district }

with test_tabs

// Windows within README.md's limits: the lowest one on each side of every width at which the layout
// changes, and others at random, most of them small.
fn supported_windows() -> List<(Int, Int)> {
  var windows = List<(Int, Int)>(), rng = random.new(1)
  for width in [320, 480, 481, 567, 568, 600, 601, 640, 641, 900, 901, 1150, 1151] {
    windows.push((width, least_height(width)))
  }

  for spread in [100, 400, 1200] {
    for _ in 0..15 {
      width = 320 + rng.below(spread)
      windows.push((width, least_height(width) + rng.below(max(spread, 300))))
    }
  }

  windows
}

fn least_height(width: Int) -> Int {
  if width < 568 { 454 } else { 320 }
}

fn resize_window(tab: BrowserTab, width: Int, height: Int) -> BoundingBox {
  tab.resize(width, height)
  wait(100ms)
  BoundingBox { x: 0, y: 0, width: F64(width), height: F64(height) }
}

// Gives every district a best time of 11:10, or none.
fn set_best_times(tab: BrowserTab, has_best: Bool) {
  times =
    `{"by_district":{"market":670,"park-2":670,"bridges-2":670,"colonnade-2":670,"glass":670}}`
  tab.store(:local, "best-times", if has_best { times } else { none })
  wait(100ms)
  expect score(tab)[2..] == if has_best { ["11:10"] } else { [] }
}

fn is_within(box: BoundingBox, outer: BoundingBox) -> Bool {
  outer.x <= box.x
    and box.x + box.width <= outer.x + outer.width
    and outer.y <= box.y
    and box.y + box.height <= outer.y + outer.height
}

// ## The controls and the advice

// With room to spare, the list is just as wide as its names need.
fn width_of_names(tab: BrowserTab) -> F64 {
  _ = resize_window(tab, 1300, 840)
  tab.bounding_box("District").width
}

// The score's figures, the district list and the ten buttons that are always there.
fn score_and_controls(tab: BrowserTab) -> List<BoundingBox> {
  tab.bounding_boxes(css(".score div, select, header button, footer button"))
}

fn is_above(box: BoundingBox, other: BoundingBox) -> Bool { box.y + box.height <= other.y }

// Whether a box is wholly to the left of another, or wholly above it.
fn comes_before(box: BoundingBox, other: BoundingBox) -> Bool {
  box.x + box.width <= other.x or is_above(box, other)
}

fn expect_controls_fit(tab: BrowserTab, window: BoundingBox, has_touch_screen: Bool, names: F64) {
  expect tab.bounding_box("District").width >= names

  (canvas, boxes) = (tab.bounding_box(css("canvas")), score_and_controls(tab))
  for k, box in boxes {
    expect is_within(box, window) and (is_above(box, canvas) or is_above(canvas, box))
    expect boxes[..k].all(earlier => comes_before(earlier, box))
  }

  buttons = tab.bounding_boxes(css("header button, footer button"))
  (width, height) = if has_touch_screen { (43.4, 44.0) } else { (32.0, 32.0) }
  expect buttons.size == 10 and buttons.all(it => it.width >= width and it.height >= height)
  expect buttons[6..].all(steering => is_above(canvas, steering))
  if window.width <= 600 { expect buttons[6..].all(steering => steering.width >= 64) }
}

test "with a mouse, every button is in view, and covers none of the field or another control" {
  set_time_limit(4m)
  tab = open_game()
  names = width_of_names(tab)
  for (width, height) in [
    (320, 640), (370, 800), (390, 800), (667, 375), (820, 1180), (1300, 840),
  ] {
    expect_controls_fit(tab, resize_window(tab, width, height), false, names)
    expect tab.count(css("select, button")) == 11 and tab.is_visible("Horn")
  }
}

test "on a phone, each district's whole name can be read, and every control fits" {
  set_time_limit(8m)
  tab = open_game(has_touch_screen: true)
  for district in District.all {
    tab.type("District", district.title)
    names = width_of_names(tab)
    expect shown_district(tab) == district
    for has_best in [false, true] {
      set_best_times(tab, has_best)
      for (width, height) in [(390, 664), (360, 640), (320, 568), (320, 454), (568, 320)] {
        expect_controls_fit(tab, resize_window(tab, width, height), true, names)
      }
    }
  }
}

test "in any supported window, the district's name and every control are in view and uncovered" {
  set_time_limit(8m)
  has_touch_screen = each(true, false)
  tab = open_game(has_touch_screen: has_touch_screen)
  tab.type("District", "The Colonnade")
  names = width_of_names(tab)
  for has_best in [false, true] {
    set_best_times(tab, has_best)
    for (width, height) in supported_windows() {
      expect_controls_fit(tab, resize_window(tab, width, height), has_touch_screen, names)
    }
  }
}

test "in any supported window, the longest advice can be read to its end" {
  set_time_limit(8m)
  tab = open_game(has_touch_screen: true)
  tab.press("s")
  wait(7s)
  for (width, height) in supported_windows() {
    _ = resize_window(tab, width, height)
    expect advice(tab) == status.Advice.all.max_by(it => it.text.size)?.text
    expect is_within(tab.bounding_box(css(".advice span")), tab.bounding_box(css(".advice")))
  }
}

// ## The arrival card

// The part of the window that has the bay and the hospital, which is from column 104 to the end of
// the field, and ten rows to each side of its middle.
fn bay_and_hospital(canvas: BoundingBox) -> BoundingBox {
  ((x, y), (far_x, far_y)) = (pixel_in(canvas, vec2(104, 26)), pixel_in(canvas, vec2(128, 46)))
  BoundingBox {
    x: canvas.x + x,
    y: canvas.y + min(y, far_y),
    width: far_x - x,
    height: (far_y - y).abs(),
  }
}

fn expect_card_fits(tab: BrowserTab, window: BoundingBox) {
  card = tab.bounding_box(css(".arrival"))
  expect is_within(card, window) and not score_and_controls(tab).any(it => it.overlaps(card))
  expect not card.overlaps(bay_and_hospital(tab.bounding_box(css("canvas"))))

  lines = tab.bounding_boxes(css(".arrival > *"))
  expect lines.size == 3 and lines.all(line => is_within(line, card))
}

test "on a phone, the arrival card is in view, and covers neither the ambulance nor a control" {
  set_time_limit(10m)
  tab = open_game(has_touch_screen: true)
  cross_by_autopilot(tab)
  for has_best in [false, true] {
    set_best_times(tab, has_best)
    for (width, height) in [
      (667, 375), (844, 340), (568, 320), (390, 664), (375, 553), (320, 454),
    ] {
      expect_card_fits(tab, resize_window(tab, width, height))
      expect tab.texts(css(".arrival > *"))
        == ["Through in {score(tab)[1]}", "With the autopilot’s help.", "On to Festival Park"]

      tab.tap("District")
      expect tab.count(css("select:open")) == 1
      tab.press("escape")
    }
  }
}

// After Three Bridges, the card's button has the longest of the names.
test "in any supported window, the arrival card is in view, and covers nothing that's wanted next" {
  set_time_limit(20m)
  has_touch_screen = each(true, false)
  tab = open_game(has_touch_screen: has_touch_screen)
  tab.type("District", "Three Bridges")
  names = width_of_names(tab)
  cross_by_autopilot(tab)
  onward_height = tab.bounding_box("On to The Colonnade").height
  for has_best in [false, true] {
    set_best_times(tab, has_best)
    for (width, height) in supported_windows() {
      window = resize_window(tab, width, height)
      expect_card_fits(tab, window)
      expect_controls_fit(tab, window, has_touch_screen, names)
      expect tab.bounding_box("On to The Colonnade").height >= onward_height
    }
  }
}
