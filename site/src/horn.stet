// The horn's last blast. `Crowd.shoo` is what it does to the tiles.
import ./grid { Heading }
import ./recharge { Recharge }

const recharge_seconds = 2

// `heading` is the side that led when it last sounded.
pub data Horn {
  heading: Heading = :east,
  recharge: Recharge<F64, recharge_seconds> = Recharge { age: F64(recharge_seconds) },
}
