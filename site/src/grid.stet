// The squares that everything stands on. x runs the way that the ambulance faces, and y runs down.
import shading { Vec2, vec2 }

pub const width = 128
pub const height = 72
pub const cell_count = width * height

// A spot may be off the grid, as an edge cell's neighbors are.
pub data Spot { x: Int, y: Int }

// To the ambulance's driver, these are ahead, right, back and left.
pub table Heading | dx: Int | dy: Int {
  east            | 1       | 0
  south           | 0       | 1
  west            | -1      | 0
  north           | 0       | -1
}

pub table Heading.opposite(self) -> Heading {
  :east  => :west
  :south => :north
  :west  => :east
  :north => :south
}

// The two headings at right angles to it.
pub table Heading.sideways(self) -> (Heading, Heading) {
  :east or :west   => (:north, :south)
  :south or :north => (:west, :east)
}

pub fn Heading.vector(self) -> Vec2 { vec2(F32(@dx), F32(@dy)) }

pub fn Spot.is_on_grid(self) -> Bool { 0 <= @x < width and 0 <= @y < height }

pub fn Spot.shifted(self, dx: Int, dy: Int) -> Spot { Spot { x: @x + dx, y: @y + dy } }

pub fn Spot.toward(self, heading: Heading) -> Spot {
  claim (result.x - @x).abs() + (result.y - @y).abs() == 1

  @shifted(heading.dx, heading.dy)
}

// The square of spots that reaches this far from it on every side.
pub fn Spot.surroundings(self, reach: Int) -> List<Spot> {
  side = reach * 2 + 1
  List.filled_by(side * side, k => @shifted(k % side - reach, k / side - reach))
}

pub fn Spot.center(self) -> Vec2 { vec2(F32(@x), F32(@y)) + 0.5 }

pub fn Spot.under(point: Vec2) -> Spot {
  Spot {
    x: point.x.floor().to_int_clamped(-1, width),
    y: point.y.floor().to_int_clamped(-1, height),
  }
}

// Lists of cells go row by row, from the top.
pub fn Spot.index(self) -> Int { @y * width + @x }

pub fn Spot.at_index(index: Int) -> Spot { Spot { x: index % width, y: index / width } }

// A rectangle of cells. `right` and `bottom` are just outside it.
pub data Block { left: Int, top: Int, right: Int, bottom: Int }

pub fn Block.has(self, spot: Spot) -> Bool { @left <= spot.x < @right and @top <= spot.y < @bottom }

pub fn Block.center(self) -> Vec2 { vec2(F32(@left + @right), F32(@top + @bottom)) / 2 }

// The point that's this far out from the middle of one side.
pub fn Block.beyond(self, heading: Heading, cells: F32) -> Vec2 {
  half_size = vec2(F32(@right - @left), F32(@bottom - @top)) / 2
  @center() + heading.vector() * (half_size + cells)
}

// The cells that lie along one side of it, just outside.
pub fn Block.side(self, heading: Heading) -> List<Spot> {
  match heading {
    :east => List.filled_by(@bottom - @top, k => Spot { x: @right, y: @top + k })
    :south => List.filled_by(@right - @left, k => Spot { x: @left + k, y: @bottom })
    :west => List.filled_by(@bottom - @top, k => Spot { x: @left - 1, y: @top + k })
    :north => List.filled_by(@right - @left, k => Spot { x: @left + k, y: @top - 1 })
  }
}
