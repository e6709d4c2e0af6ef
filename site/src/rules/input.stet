// What the player is asking of the button during one tick.
import ./vector { Vector }

// A point of a compass that starts at the right and goes clockwise. There are only sixteen, so that
// a whole run can be written into a link.
pub type Heading = Int where 0 <= it < 16

// `is_excused` marks a tick whose heading is a sharp turn only because of a bounce, and so shoves
// nothing. The first version had no such mark, which is why its tapes still play as they did.
// `undos` counts the shoves that were taken back just before the tick, since an undo takes no time.
pub data Input {
  heading: Heading? = none,
  is_braking: Bool = false,
  is_excused: Bool = false,
  undos: u32 = 0,
}

// These are whole numbers and not sines, since a ghost has to skate the same in every browser.
const compass: List<(Int, Int)> = [
  (1, 0), (5, 2), (1, 1), (2, 5), (0, 1), (-2, 5), (-1, 1), (-5, 2),
  (-1, 0), (-5, -2), (-1, -1), (-2, -5), (0, -1), (2, -5), (1, -1), (5, -2),
]

pub fn compass_point(heading: Heading) -> Vector {
  (x, y) = compass[heading]
  Vector { x: F64(x), y: F64(y) }.with_length(1.0)
}

// The heading that's nearest to a push, or none if there's no push.
pub fn heading_toward(push: Vector) -> Heading? {
  if push.length() == 0.0 { return none }
  var nearest: Heading = 0
  for heading in 1..compass.size {
    if compass_point(heading).dot(push) > compass_point(nearest).dot(push) { nearest = heading }
  }

  nearest
}
