// The best time for each district, which the browser keeps.
import json { Json }
import storage
import ./district { District }

// The times are in seconds, under each district's name.
data BestTimes { by_district: Map<Text, Size> = Map() }
BestTimes is Json

live saved = storage.slot("best-times", BestTimes {})

pub fn best(district: District) -> Int? { @saved.value.by_district.get(district.name) }

pub fn enter(district: District, seconds: Size) { @saved.change(it => it.enter(district, seconds)) }

fn BestTimes.enter(edit self, district: District, seconds: Size) {
  edit fastest = @by_district.get_or_insert(district.name, seconds)
  fastest = min(fastest, seconds)
}

test "only a faster time replaces a district's best" {
  var times = BestTimes {}
  for seconds in [90, 70, 80] { times.enter(:market, seconds) }
  times.enter(:park, 200)
  expect times.by_district.get("market") == 70 and times.by_district.get("park") == 200
}
