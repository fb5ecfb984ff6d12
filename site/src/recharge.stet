// How the siren and the horn get ready to sound again, which takes so many `seconds`.

// `age` is the seconds since it last sounded. That's a sum of the game's steps, so its type decides
// on which step it comes ready. An F64 is on time, while an F32 falls short and takes one more.
pub data Recharge<Age: Number, seconds> { age: Age }

pub fn Recharge.is_ready(self) -> Bool { F64(@age) >= F64(seconds) }

pub fn Recharge.percent(self) -> Int { (F64(@age) / F64(seconds) * 100).to_int_clamped(0, 100) }
