// Shows where the crowd is being stirred, and greets the ambulance when it arrives.
import shading { Quad, Rgb, Rgba, Vec2, fract, mix, rgb, smoothstep }
import ../hand { Hand, reach }
import ../lens { Lens }
import ../siren { Siren }
import ./road { bay_center }
import ./shapes { outline }

const mint = rgb(0.25, 1.3, 1.1)
const siren_blue = rgb(0.08, 0.35, 1.6)

pub fn hand_quad(hand: Hand) -> Quad {
  Quad.square(hand.at, max(reach, (hand.goal - hand.at).length()) + 1)
}

// A ring at the hand's reach. While the hand is closed, ripples run in from it, and a line ties it
// to the pointer.
pub fn hand_color(hand: Hand, point: Vec2, time: F32, lens: Lens) -> Rgba {
  distance = (point - hand.at).length()
  rim = lens.cover(outline(distance - reach, mix(0.1, 0.2, hand.grip))) * mix(0.5, 1, hand.grip)
  ripple = fract(distance / 4 + time * 1.1)
  ripples = lens.cover(outline((ripple - 0.5) * 4, 0.08)) * smoothstep(2, reach, distance)
    * lens.cover(distance - reach)
  tether = lens.cover(max(shapes.segment(point, hand.at, hand.goal) - 0.07, reach - distance))
  mint.with_alpha((max(rim, tether) + ripples * hand.grip * 0.45) * hand.presence)
}

pub fn siren_quad(wave: Siren) -> Quad {
  Quad.square(wave.center, max(wave.radius() + siren.depth, 0))
}

// A bright crest, with fainter rings that fade away behind it.
pub fn siren_color(wave: Siren, point: Vec2, lens: Lens) -> Rgba {
  behind = (point - wave.center).length() - wave.radius()
  crest = lens.cover(outline(behind, 0.3))
  echoes = smoothstep(0, 0.08, fract(behind / 2)) * smoothstep(0.7, 0, fract(behind / 2))
    * smoothstep(siren.depth, 0, behind)
  siren_blue.with_alpha(
    (crest + (if behind > 0 { echoes * 0.25 } else { 0 })) * wave.strength_at(point)
  )
}

// When the ambulance arrives, three green waves spread from its bay across the crowd.
pub fn welcome_at(point: Vec2, parked: F32) -> Rgb {
  passed = parked * 45 - (point - bay_center).length()
  wave = fract(passed / 30)
  is_passing = 0 < passed < 90
  rgb(0.03, 1.1, 0.4)
    * (if is_passing { smoothstep(0, 0.04, wave) * (1 - wave).powi(5) } else { 0 })
}
