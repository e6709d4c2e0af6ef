// A skid lasts from the moment that the button digs in until its strip has settled.
import ./cloth { Fabric }
import ./shift { Shift }
import ./vector { Vector }

pub const skid_ticks = 30

// How far a strip gives, in diamonds, when the button is too slow to take it along.
const give = 0.16

pub data Skid {
  shift: Shift,
  bites: Bool,
  fabric: Fabric,
  start: Vector,
  velocity: Vector,
  age: Int = 0,
} where 0 <= age < skid_ticks

// How far the strip has slid, in diamonds. It ends at 1 if the edge bit, and otherwise back at 0.
pub fn Skid.offset(self) -> F64 {
  done = F64(@age) / F64(skid_ticks)
  left = 1.0 - done
  if not @bites { return 4.0 * give * done * left }

  // The strip runs a little too far, and is tugged back into place.
  1.0 - left * left * (2.0 * left - 1.0)
}

// The speed that's left after a whole diamond, for a player who keeps the edge in.
pub fn Skid.speed_left(self) -> F64 {
  match @fabric {
    :silk => @velocity.length() - 110.0
    :velvet => 0.0
  }
}
