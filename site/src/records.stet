// The best time for each district, which the browser keeps.
import json { Json }
import storage
import ./district { District }
import ./status { Status }

// The times are in seconds, under each district's name.
data BestTimes { by_district: Map<Text, Size> = Map() }
BestTimes is Json

live saved = storage.slot("best-times", BestTimes {})

pub fn best(district: District) -> Int? { @saved.value.by_district.get(district.name) }

pub fn enter(crossing: Status) {
  // Only a finished crossing counts, and not one that the autopilot helped with.
  proved require crossing.cells_to_go == 0 and not crossing.was_helped

  @saved.change(it => it.enter(crossing.district, crossing.seconds))
}

fn BestTimes.enter(edit self, district: District, seconds: Size) {
  spec earlier = old @by_district
  claim @by_district.get(district.name) == min(earlier.get(district.name) else seconds, seconds)
  claim every name: Text {
    name == district.name or @by_district.get(name) == earlier.get(name)
  }

  edit fastest = @by_district.get_or_insert(district.name, seconds)
  fastest = min(fastest, seconds)
}

test "only a faster time replaces a district's best" {
  var times = BestTimes {}
  for seconds in [90, 70, 80] { times.enter(:market, seconds) }
  times.enter(:park, 200)
  expect times.by_district.get("market") == 70 and times.by_district.get("park") == 200
}
