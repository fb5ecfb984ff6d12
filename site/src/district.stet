// The places that the ambulance has to cross, one in each round.
import random
import ./field { Field, Limit, ambulance_at, finish, lane_bottom, lane_top, start }
import ./grid { Block, Spot, cell_count, width }

// Under a limit of 6, two gaps together can travel. Under 5 it takes a cluster, so those districts
// need more gaps, and most of them lie frozen.
pub table District | title: Str     | limit: Limit | gaps_in_a_thousand: Int {
  market           | "Night Market" | 6            | 42
}

pub const hospital = Block {
  left: finish + 5,
  top: lane_top - 8,
  right: width,
  bottom: lane_bottom + 8,
}

pub fn District.has_wall(self, spot: Spot) -> Bool { hospital.has(spot) }

// Scatters the district's gaps at random.
pub fn District.lay_out(self, seed: Int) -> Field {
  var walls = Set<Spot>(), open = List<Spot>()
  for index in 0..cell_count {
    spot = Spot.at_index(index)
    if @has_wall(spot) {
      walls.add(spot)
    } else if not ambulance_at(start).has(spot) {
      open.push(spot)
    }
  }

  var rng = random.new(seed)
  gaps = rng.sample(open, open.size * @gaps_in_a_thousand / 1000)
  Field(@limit, walls, Set.of(gaps))
}
