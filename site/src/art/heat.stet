// The colors that say when a tile last moved.
import shading { Rgb, ln, rgb, saturate }

// A tile that hasn't moved for this long is as frozen as one that never has.
const freezing_seconds: F32 = 45

// This falls from 1, for a tile that has just moved, to 0. It goes by the logarithm of the age, so
// that the last second and the last half minute both have room on the scale.
pub fn of_age(seconds: F32) -> F32 {
  saturate(1 - ln(1 + max(seconds, 0) * 2) / ln(1 + freezing_seconds * 2))
}

pub fn color(heat: F32) -> Rgb {
  rgb(0.006, 0.02, 0.075)
    .mix(rgb(0.022, 0.012, 0.11), between(0, 0.14, heat))
    .mix(rgb(0.15, 0.014, 0.2), between(0.14, 0.36, heat))
    .mix(rgb(0.7, 0.03, 0.12), between(0.36, 0.58, heat))
    .mix(rgb(1.7, 0.3, 0.03), between(0.58, 0.8, heat))
    .mix(rgb(3, 1.4, 0.3), between(0.8, 1, heat))
}

fn between(low: F32, high: F32, heat: F32) -> F32 { saturate((heat - low) / (high - low)) }

test "a tile dims as it cools" {
  reds = [0, 0.5, 2, 8, 20, 45].map(age => color(of_age(F32(age))).r)
  expect reds.sorted().reversed() == reds and reds[0] > 2 and reds[5] < 0.1
}
