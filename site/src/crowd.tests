import shading { vec2 }
import ./district { District }

fn market(seed: Int) -> Crowd { Crowd(District.market.lay_out(seed), seed) }

fn Crowd.mean_gap_x(self) -> Int { @field.gaps().sum(gap => gap.x) / @field.count(:gap) }

test "left alone, some of the crowd comes alive and much of it stays frozen" {
  var crowd = market(each(1..4))
  for _ in 0..200 { crowd.jostle(0.1, _ => Urge {}) }
  moved = crowd.marks.count(mark => mark.moved_at > 0)
  expect cell_count / 10 < moved < cell_count * 6 / 10
}

test "a pull carries gaps along with it" {
  var crowd = market(1)
  before = crowd.mean_gap_x()
  for _ in 0..100 {
    crowd.jostle(0.1, _ => Urge { vigor: 60, pull: vec2(0.8, 0) })
  }

  expect crowd.mean_gap_x() > before + 10
}

test "a tile's mark goes with it, and its picture starts from where it stood" {
  (upper, lower) = (Spot { x: 60, y: 10 }, Spot { x: 60, y: 11 })
  var crowd = Crowd(Field(6, Set(), Set.of([upper, lower])), 1)
  crowd.time = 3
  grain = crowd.marks[upper.toward(:east).index()].grain
  while crowd.nudge(upper, vec2(1, 1)) == upper {}

  expect crowd.marks[upper.index()] == Mark { moved_at: 3, lag: vec2(1, 0), grain }
  expect lag_after(vec2(1, 0), 0.5).length() < 0.01
}

test "with no pull, every heading is as likely as the others" (heading: Heading) {
  chosen = List.filled_by(100, k => choose_heading((F32(k) + 0.5) / 100, Vec2.zero()))
  expect chosen.count(it => it == heading) == 25
}

// The tile between these two gaps has room where it stands, but would have none where it lands.
test "no pull, however hard, makes a tile hop into a crowded gap" {
  (heading, strength) = (each(Heading.all), each(0, 0.97, 1, 5))
  gaps = [Spot { x: 60, y: 10 }, Spot { x: 62, y: 10 }]
  var crowd = Crowd(Field(6, Set(), Set.of(gaps)), 1)
  pull = vec2(F32(heading.dx), F32(heading.dy)) * F32(strength)
  crowd.jostle(1, _ => Urge { vigor: 600, pull })
  expect crowd.field.gaps() == gaps and crowd.marks.all(mark => mark.moved_at == long_ago)
}
