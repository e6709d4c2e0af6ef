// The Tailor mends a coat with the same controls as the player has. He's a rival to race, and he
// shows that every shift can really be skated.
import ./coat { Coat }
import ./input { Heading, Input }
import ./run { Run }
import ./shift { Shift }
import ./skater { is_sharp_turn, ticks_a_second }
import ./tape { Tape }
import ./vector { Vector }

// He stops to think before each strip, which gives a quick player the edge.
const thinking_ticks = 180

const patience_ticks = 120 * ticks_a_second

// He approaches a strip at a pace that he can still turn at.
const cruising_speed = 190.0

// His run, or none if he couldn't finish it.
pub fn tailors_tape(coat: Coat) -> Tape? {
  var run = Run(coat), tape = Tape(), thought = 0
  while not run.is_finished() {
    if run.ticks > patience_ticks { return none }
    thought = if run.skid is none { thought + 1 } else { 0 }
    input = if thought <= thinking_ticks {
      Input {}
    } else {
      input_toward(run, try run.coat.way_home.first())
    }

    tape.record(input)
    run.step(input)
  }

  tape
}

// What to do this tick, in order to make this shift and no other.
pub fn input_toward(run: Run, shift: Shift) -> Input {
  if run.aim() == shift { return Input { is_braking: true } }
  correction = wanted_velocity(run, shift) - run.skater.velocity
  heading = run.rink.heading_along(correction) else return Input {}
  Input { heading: gentle(run, heading) }
}

// He skates along the strip if he's on it with room ahead, and otherwise makes for its near end.
fn wanted_velocity(run: Run, shift: Shift) -> Vector {
  (first, last) = run.rink.ends(run.coat.worn, shift)
  along = (last - first).with_length(1.0)
  here = run.skater.position
  progress = (here - first).dot(along)
  aside = here - first - along * progress
  room = (last - here).dot(along)
  is_under_way = run.skater.velocity.dot(along) > 0.0
  if aside.length() < 25.0 and room > (if is_under_way { -20.0 } else { 50.0 }) {
    return along * 300.0 - aside * 4.0
  }

  entry = first + along * progress.clamp(0.0, max((last - first).length() - 120.0, 0.0))
  ((entry - here) * 2.5).limited_to(cruising_speed)
}

// The nearest heading that won't shove a strip by accident.
fn gentle(run: Run, heading: Heading) -> Heading {
  if run.aim() is none { return heading }
  for swing in [0, 1, -1, 2, -2, 3, -3, 4, -4] {
    swung: Heading = (heading + swing).floor_mod(16)
    if not is_sharp_turn(run.skater.velocity, run.rink.direction(swung)) { return swung }
  }

  panic("a quarter turn from any heading is out of the sharp third of the compass")
}
