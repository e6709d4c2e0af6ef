// A skid lasts from the moment that the button digs in until its strip has settled.
import ./cloth { Fabric }
import ./shift { Shift }
import ./vector { Vector }

pub const skid_ticks = 30

// How far a strip gives, in diamonds, when the button is too slow to take it along.
const give = 0.16

pub data Skid {
  shift: Shift,
  bites: Bool,
  fabric: Fabric,
  start: Vector,
  velocity: Vector,
  age: Int = 0,
} where 0 <= age < skid_ticks

// How far the strip has slid, in diamonds. It ends at 1 if the edge bit, and otherwise back at 0.
// `lead` is a part of a tick to look ahead by, for a screen that's between two ticks.
pub fn Skid.offset(self, lead: F64 = 0.0) -> F64 {
  // The picture leaves its place, and comes to rest on a whole diamond, with no jump.
  claim if @age == 0 and lead == 0.0 { result == 0.0 }
  claim if @age + 1 == skid_ticks and lead == 1.0 {
    (result - (if @bites { 1.0 } else { 0.0 })).abs() <= 1e-9
  }

  done = (F64(@age) + lead) / F64(skid_ticks)
  if not @bites { return 4.0 * give * done * (1.0 - done) }

  // The strip runs a little too far, and is tugged back into place.
  done * (1.2 + done * (1.2 - 1.4 * done))
}

// The speed that's left after a whole diamond, for a player who keeps the edge in.
pub fn Skid.speed_left(self) -> F64 {
  match @fabric {
    :silk => @velocity.length() - 110.0
    :velvet => 0.0
  }
}
