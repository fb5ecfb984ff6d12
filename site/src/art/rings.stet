// Shows where the crowd is being stirred.
import shading { Quad, Rgb, Rgba, Vec2, fract, mix, rgb, smoothstep }
import ../hand { Hand, reach }
import ../lens { Lens }
import ./shapes { outline }

const mint = rgb(0.25, 1.3, 1.1)

pub fn hand_quad(hand: Hand) -> Quad {
  Quad.square(hand.at, max(reach, (hand.goal - hand.at).length()) + 1)
}

// A ring at the hand's reach. While the hand is closed, ripples run in from it, and a line ties it
// to the pointer.
pub fn hand_color(hand: Hand, point: Vec2, time: F32, lens: Lens) -> Rgba {
  distance = (point - hand.at).length()
  rim = lens.cover(outline(distance - reach, mix(0.1, 0.2, hand.grip))) * mix(0.5, 1, hand.grip)
  ripple = fract(distance / 4 + time * 1.1)
  ripples = smoothstep(0, 0.04, ripple) * smoothstep(0.4, 0, ripple)
    * smoothstep(2, reach, distance) * lens.cover(distance - reach)
  tether = lens.cover(max(shapes.segment(point, hand.at, hand.goal) - 0.07, reach - distance))
  mint.with_alpha((max(rim, tether) + ripples * hand.grip * 0.14) * hand.presence)
}
