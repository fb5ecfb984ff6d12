// The places that the ambulance has to cross, one in each round.
import random
import ./field { Field, Limit, ambulance_at, finish, lane_top, start }
import ./grid { Block, Spot, cell_count }

// Under a limit of 6, two gaps together can travel. Under 5 it takes a cluster, so those districts
// need more gaps, and most of them lie frozen.
pub table District | title: Str     | limit: Limit | gaps_in_a_thousand: Int {
  market           | "Night Market" | 6            | 36
}

pub type Kind = hospital

// Something solid, which the field treats as wall.
pub data Fixture { kind: Kind, block: Block }

fn fixture(kind: Kind, left: Int, top: Int, width: Int, height: Int) -> Fixture {
  Fixture { kind, block: Block { left, top, right: left + width, bottom: top + height } }
}

// It stands back from the finish, so that the last tiles in the way have room to step aside.
const hospital = fixture(:hospital, finish + 5, lane_top - 8, 9, 20)

pub fn District.fixtures(self) -> List<Fixture> { [hospital] }

// Scatters the district's gaps at random.
pub fn District.lay_out(self, seed: Int) -> Field {
  fixtures = @fixtures()
  var walls = Set<Spot>(), open = List<Spot>()
  for index in 0..cell_count {
    spot = Spot.at_index(index)
    if fixtures.any(it => it.block.has(spot)) {
      walls.add(spot)
    } else if not ambulance_at(start).has(spot) {
      open.push(spot)
    }
  }

  var rng = random.new(seed)
  gaps = rng.sample(open, open.size * @gaps_in_a_thousand / 1000)
  Field(@limit, walls, Set.of(gaps))
}
