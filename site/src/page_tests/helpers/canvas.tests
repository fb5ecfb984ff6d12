// Finds places on the canvas, and looks at what is drawn there.
import shading { Vec2 }
import test_tabs { BoundingBox, BrowserTab, TestColor, css, wait }
import ../../grid { Spot, every_spot }
import ../../round { Round }

pub fn draw_frame(tab: BrowserTab) {
  tab.set_gpu_drawing(true)
  wait(100ms)
  tab.set_gpu_drawing(false)
}

// In pixels. But for a close-up, the canvas shows the whole field and a cell more on each side.
pub fn cell_size(canvas: BoundingBox) -> F64 {
  min(max(canvas.width, canvas.height) / 130, min(canvas.width, canvas.height) / 74)
}

// Where a point of the field is, from the canvas's top left. The ambulance drives up a tall canvas.
pub fn pixel_in(canvas: BoundingBox, at: Vec2) -> (F64, F64) {
  (along, aside) = ((F64(at.x) - 64) * cell_size(canvas), (F64(at.y) - 36) * cell_size(canvas))
  (x, y) = if canvas.height > canvas.width { (aside, -along) } else { (along, aside) }
  (canvas.width / 2 + x, canvas.height / 2 + y)
}

pub fn pixel_of(tab: BrowserTab, at: Vec2) -> (F64, F64) {
  pixel_in(tab.bounding_box(css("canvas")), at)
}

pub fn color_of(tab: BrowserTab, at: Vec2) -> TestColor {
  (x, y) = pixel_of(tab, at)
  tab.color_at(css("canvas"), x, y)
}

// Whether the hand's ring is drawn around this pixel, on a canvas with ten pixels to a cell.
pub fn has_ring_at(tab: BrowserTab, x: F64, y: F64) -> Bool {
  [(80.0, 0.0), (-80.0, 0.0), (0.0, 80.0), (0.0, -80.0)].all(
    ((dx, dy)) => [-2.0, -1.0, 0.0, 1.0, 2.0].any(slack => {
      (across, down) = (dx + slack * dx / 80, dy + slack * dy / 80)
      tab.color_at(css("canvas"), x + across, y + down).g > 170
    })
  )
}

// ## Colors

pub fn is_icy(color: TestColor) -> Bool { color.b > 70 and color.b > color.g > color.r }

pub fn is_fiery(color: TestColor) -> Bool { color.r > 200 and color.r > color.b + 50 }

pub fn is_dark(color: TestColor) -> Bool { max(color.r, max(color.g, color.b)) < 45 }

pub fn is_white(color: TestColor) -> Bool { min(color.r, min(color.g, color.b)) > 215 }

pub fn is_red(color: TestColor) -> Bool { color.r > 180 and max(color.g, color.b) < 90 }

pub fn is_green(color: TestColor) -> Bool {
  color.g > 170 and color.g > color.r + 30 and color.g > color.b
}

pub fn is_amber(color: TestColor) -> Bool {
  color.r > 230 and 170 < color.g < 240 and color.b < 110
}

pub fn is_watery(color: TestColor) -> Bool { color.r < 60 and color.b > color.g + 15 }

// ## Tiles to look at

// The spots whose tiles last moved from `least` to `most` seconds ago.
pub fn tiles_aged(round: Round, least: F32, most: F32) -> List<Spot> {
  every_spot().filter(spot => {
    age = round.crowd.age_of(round.crowd.marks[spot.index()])
    round.crowd.field.at(spot) == :tile and least <= age <= most
  })
}

pub fn is_far_from(spot: Spot, others: [Spot], cells: F32 = 5) -> Bool {
  others.all(other => (other.center() - spot.center()).length() > cells)
}
