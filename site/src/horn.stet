// The horn's last blast, and how it recharges. `Crowd.shoo` is what it does to the tiles.
import ./grid { Heading }

const recharge_seconds: F64 = 2

// `heading` is the side that led when it last sounded, and `age` is the seconds since. In an F32,
// two seconds of steps would add up to a little less.
pub data Horn { heading: Heading = :east, age: F64 = recharge_seconds }

// How far it has recharged, from 0 to 1.
pub fn Horn.charge(self) -> F64 { min(@age / recharge_seconds, 1) }

pub fn Horn.is_ready(self) -> Bool { @age >= recharge_seconds }
