// The best time for each district, which the browser keeps.
import json { Json }
import storage
import ./district { District }
import ./status { Status }

// A district's times are kept under a new name when its course changes, since the old ones can't be
// compared with them.
table course_name(district: District) -> Str {
  :market    => "market"
  :park      => "park-2"
  :bridges   => "bridges-2"
  :colonnade => "colonnade-2"
  :glass     => "glass"
}

// No two districts share a time, and only the two that are still straight read their old ones.
claim every a: District {
  every b: District {
    (course_name(a) == course_name(b)) == (a == b)
      and (course_name(a) == b.name) == (a == b and a is :market | :glass)
  }
}

// The times are in seconds, under the name of each district's course.
data BestTimes { by_district: Map<Text, Size> = Map() }
BestTimes is Json

live saved = storage.slot("best-times", BestTimes {})

pub fn best(district: District) -> Int? { @saved.value.by_district.get(course_name(district)) }

pub fn enter(crossing: Status) {
  // Only a finished crossing counts, and not one that the autopilot helped with.
  proved require crossing.has_arrived() and not crossing.was_helped

  @saved.change(it => it.enter(crossing.district, crossing.seconds))
}

fn BestTimes.enter(edit self, district: District, seconds: Size) {
  spec earlier = old @by_district
  claim @by_district.get(course_name(district))
    == min(earlier.get(course_name(district)) else seconds, seconds)
  claim every name: Text {
    name == course_name(district) or @by_district.get(name) == earlier.get(name)
  }

  edit fastest = @by_district.get_or_insert(course_name(district), seconds)
  fastest = min(fastest, seconds)
}

test "only a faster time replaces a district's best" {
  var times = BestTimes {}
  for seconds in [90, 70, 80] { times.enter(:market, seconds) }
  times.enter(:park, 200)
  expect times.by_district.get("market") == 70 and times.by_district.get("park-2") == 200
}

test "a time for a district's old course is neither compared nor lost" {
  var times = BestTimes { by_district: Map.of(District.all, district => (Text(district.name), 75)) }
  for district in District.all { times.enter(district, 160) }
  expect District.all.map(district => times.by_district.get(course_name(district)) else 0)
    == [75, 160, 160, 160, 75]
  expect District.all.all(district => times.by_district.get(district.name) == 75)
}
