// The only three ways that a field may change. Nothing here runs, and it calls none of field.stet's
// code, so that a slip there can't be a slip here too.
import ./field { Cell }
import ./grid { Heading, Spot, cell_count, height, width }

// What's in every cell at one instant, and which way the ambulance is heading.
pub spec data Snapshot { cells: List<Cell>, heading: Heading }

pub spec fn Snapshot.at(self, x: Int, y: Int) -> Cell {
  is_inside = @cells.size == cell_count and 0 <= x < width and 0 <= y < height
  if is_inside { @cells[y * width + x] } else { :wall }
}

// How many of the eight cells around a spot aren't gaps.
spec fn Snapshot.crowding(self, spot: Spot) -> Int {
  around = [(-1, -1), (0, -1), (1, -1), (-1, 0), (1, 0), (-1, 1), (0, 1), (1, 1)]
  around.count(((dx, dy)) => @at(spot.x + dx, spot.y + dy) != :gap)
}

// A tile trades places with the gap beside it, and is within the limit at both ends.
pub spec fn is_hop(was: Snapshot, now: Snapshot, limit: Int, from: Spot, to: Spot) -> Bool {
  (to.x - from.x).abs() + (to.y - from.y).abs() == 1
    and now.heading == was.heading
    and was.at(from.x, from.y) == :tile
    and now.at(from.x, from.y) == :gap
    and was.at(to.x, to.y) == :gap
    and now.at(to.x, to.y) == :tile
    and was.crowding(from) <= limit
    and now.crowding(to) <= limit
    and every spot: Spot {
      spot == from or spot == to or now.at(spot.x, spot.y) == was.at(spot.x, spot.y)
    }
}

// The ambulance moves one cell by its heading, into cells that were all empty, and leaves gaps on
// the opposite side.
pub spec fn is_advance(was: Snapshot, now: Snapshot) -> Bool {
  now.heading == was.heading and every spot: Spot {
    (held, holds) = (was.at(spot.x, spot.y), now.at(spot.x, spot.y))
    if was.at(spot.x - was.heading.dx, spot.y - was.heading.dy) == :ambulance {
      holds == :ambulance and held is :gap | :ambulance
    } else {
      holds == if held == :ambulance { :gap } else { held }
    }
  }
}

// The heading may change, and nothing moves.
spec fn is_steering(was: Snapshot, now: Snapshot) -> Bool { now.cells == was.cells }

pub spec fn is_move(was: Snapshot, now: Snapshot, limit: Int) -> Bool {
  opaque

  is_steering(was, now) or is_advance(was, now) or any from: Spot {
    any to: Spot { is_hop(was, now, limit, from, to) }
  }
}

// Each snapshot is one move on from the last.
pub spec fn is_lawful(history: [Snapshot], limit: Int) -> Bool {
  every k in 1..history.size { is_move(history[k - 1], history[k], limit) }
}

// This tells the prover which hop was made.
pub proof fn hop_is_move(was: Snapshot, now: Snapshot, limit: Int, from: Spot, to: Spot) {
  require is_hop(was, now, limit, from, to)

  claim is_move(was, now, limit)
}

// What the page promises about any move, which would catch a definition above that's too loose.
pub proof fn moves_do_no_harm(was: Snapshot, now: Snapshot, limit: Int, spot: Spot) {
  require is_move(was, now, limit) and limit <= 6

  spec held = was.at(spot.x, spot.y)
  spec holds = now.at(spot.x, spot.y)

  // A lone gap is frozen, and so is a tile that's hemmed in.
  claim if was.crowding(spot) == 8 { (holds == :tile) == (held == :tile) }

  // Nobody is run over, and no wall comes or goes.
  claim not (held == :tile and holds == :ambulance)
  claim (holds == :wall) == (held == :wall)
}
