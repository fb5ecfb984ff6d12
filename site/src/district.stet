// The places that the ambulance has to cross, one in each round.
import random
import ./field { Field, Limit, ambulance_at, bay, start }
import ./grid { Block, Spot, cell_count }

// Under a limit of 6, two gaps together can travel. Under 5 it takes a cluster, so those districts
// need more gaps, and most of them lie frozen.
pub table District | title: Str      | limit: Limit | gaps_in_a_thousand: Int {
  market           | "Night Market"  | 6            | 38
  park             | "Festival Park" | 5            | 110
  bridges          | "Three Bridges" | 6            | 33
  colonnade        | "The Colonnade" | 5            | 98
  glass            | "Cooling Glass" | 6            | 23
}

// Under 7, a lone gap could travel.
claim every district: District { district.limit is 5 | 6 }

pub fn District.next(self) -> District { District.all[(Int(self) + 1) % District.all.size] }

pub type Kind = hospital | stall | tree | pond | river | parapet | shut_road | column

// Something solid, which the field treats as wall.
pub data Fixture { kind: Kind, block: Block }

fn fixture(kind: Kind, left: Int, top: Int, width: Int, height: Int) -> Fixture {
  Fixture { kind, block: Block { left, top, right: left + width, bottom: top + height } }
}

// It stands back from the bay, so that the last tiles in the way have room to step aside.
const hospital = fixture(:hospital, ambulance_at(bay).right + 5, bay.y - 8, 9, 20)

pub fn District.fixtures(self) -> List<Fixture> {
  var fixtures = match self {
    :market => stalls()
    :park => trees()
    :bridges => river()
    :colonnade => columns()
    :glass => []
  }

  fixtures.push(hospital)
  fixtures
}

fn stalls() -> List<Fixture> {
  List.filled_by(6, k => fixture(:stall, 21 + k * 16, if k % 2 == 0 { 17 } else { 51 }, 8, 4))
}

fn trees() -> List<Fixture> {
  [
    fixture(:tree, 15, 11, 7, 7),
    fixture(:tree, 29, 50, 8, 8),
    fixture(:tree, 45, 20, 6, 6),
    fixture(:pond, 58, 29, 18, 11),
    fixture(:tree, 72, 9, 8, 8),
    fixture(:tree, 92, 22, 6, 6),
    fixture(:tree, 98, 55, 7, 7),
  ]
}

// From the top, the bridges are narrow, shut and roomy. Each is the road between two parapets.
fn river() -> List<Fixture> {
  var fixtures: List<Fixture> = [fixture(:shut_road, 54, 33, 20, 6)], upstream = 0
  for (top, bottom) in [(20, 27), (33, 39), (50, 64)] {
    fixtures.push(fixture(:river, 56, upstream, 16, top - 1 - upstream))
    fixtures.push(fixture(:parapet, 54, top - 1, 20, 1))
    fixtures.push(fixture(:parapet, 54, bottom, 20, 1))
    upstream = bottom + 1
  }

  fixtures.push(fixture(:river, 56, upstream, 16, grid.height - upstream))
  fixtures
}

// Each rank's columns stand in the openings of the last one's, from edge to edge of the field.
fn columns() -> List<Fixture> {
  var columns = List<Fixture>()
  for rank in 0..4 {
    tops: List<Int> = if rank % 2 == 0 {
      [0, 10, 22, 34, 46, 58, 68]
    } else {
      [5, 16, 28, 40, 52, 63]
    }

    for top in tops { columns.push(fixture(:column, 32 + rank * 20, top, 4, 4)) }
  }

  columns
}

// Scatters the district's gaps at random.
pub fn District.lay_out(self, seed: Int) -> Field {
  claim result.limit == @limit and result.place == start and result.heading == :east

  fixtures = @fixtures()
  var walls = Set<Spot>(), open = List<Spot>()
  for index in 0..cell_count {
    spot = Spot.at_index(index)
    if fixtures.any(it => it.block.has(spot)) {
      walls.add(spot)
    } else if not ambulance_at(start).has(spot) {
      open.push(spot)
    }
  }

  var rng = random.new(seed)
  gaps = rng.sample(open, open.size * @gaps_in_a_thousand / 1000)
  Field(@limit, walls, Set.of(gaps))
}
