import random
import ./course { Course }
import ./designs { Design }
import ./input { Heading }
import ./skater { is_sharp_turn }
import ./tailor { tailors_tape }
import ./vector { Vector }

const columbine = Course.wardrobe(:columbine).slipped_coat()

fn tailors() -> Tape {
  tailors_tape(columbine) else panic("the Tailor mends every coat")
}

fn skate(edit race: Race, holds: [(Input, u8)]) {
  for (input, ticks) in holds {
    for _ in 0..ticks { race.step(input) }
  }
}

test "a ghost makes no difference to the player's run" (holds: List<(Input, u8)>) {
  var alone = Race(columbine), haunted = Race(columbine)
  haunted.set_ghost(tailors())
  skate(edit alone, holds)
  skate(edit haunted, holds)
  expect alone.run == haunted.run
}

test "the ghost of a run is just where the player was, tick for tick" (holds: List<(Input, u8)>) {
  var first = Race(columbine), again = Race(columbine)
  skate(edit first, holds)
  again.set_ghost(first.tape)
  for hold in holds {
    skate(edit again, [hold])
    expect again.ghost?.run == again.run
  }
}

test "a ghost that joins late catches up" {
  var early = Race(columbine), late = Race(columbine)
  early.set_ghost(tailors())
  skate(edit early, [(Input {}, 250), (Input {}, 200)])
  skate(edit late, [(Input {}, 250), (Input {}, 200)])
  late.set_ghost(tailors())
  expect late == early
}

test "nothing more is taped after the finish" {
  var race = Race(columbine), playback = Playback(tailors())
  for _ in 0..tailors().ticks() + 50 { race.step(playback.next()) }
  expect race.run.is_finished() and race.tape == tailors()
}

fn gap_to_piping(race: Race) -> F64 {
  at = race.run.skater.position
  min(min(at.x, 600.0 - at.x), min(at.y, 600.0 - at.y))
}

fn is_sharp(race: Race, heading: Heading) -> Bool {
  is_sharp_turn(race.run.skater.velocity, race.run.rink.direction(heading))
}

// Races that have wandered near to the piping at speed. A random run seldom bounces hard.
fn near_the_piping(design: Design) -> List<Race> {
  var found = List<Race>(), rng = random.new(1)
  start = Race(Course.wardrobe(design).slipped_coat())
  while found.size < 2000 {
    var race = copy start
    for _ in 0..5 {
      input = Input { heading: Heading.of(rng.below(16)) }
      for _ in 0..20 + rng.below(120) {
        was_clear = gap_to_piping(race) > 12.0
        race.step(input)
        is_fast = race.run.skid is none and race.run.skater.speed() > 200.0
        if was_clear and gap_to_piping(race) <= 12.0 and is_fast { found.push(race) }
      }
    }
  }

  found
}

// Holds a heading, and says whether the piping made it look sharp while the button could bite.
fn expect_no_shove_by_bounce(take race: Race, heading: Heading) -> Bool {
  // A wider turn can tighten into a sharp one by itself, as the cloth grips.
  var is_innocent = race.run.skater.velocity.dot(race.run.rink.direction(heading)) >= 0.0
  var was_at_risk = false
  for _ in 0..60 {
    was_sharp = is_sharp(race, heading)
    if is_innocent and was_sharp and race.run.aim() is not none { was_at_risk = true }
    race.step(Input { heading })
    if race.run.skid is not none {
      expect not is_innocent
      break
    }

    is_bounce = gap_to_piping(race) == 0.0
    if is_bounce and not was_sharp and is_sharp(race, heading) { is_innocent = true }
  }

  was_at_risk
}

test "no heading that's held becomes a sharp turn by bouncing, on any coat" {
  set_time_limit(120s)
  var at_risk = 0
  for design in Design.all {
    for race in near_the_piping(design) {
      for heading in 0..16 { at_risk += Int(expect_no_shove_by_bounce(race, heading)) }
    }
  }

  // Otherwise this would pass without trying anything.
  expect at_risk >= 30
}

test "the ghost of a run that glided on from a bounce does so too, from its tape's text" {
  finale = Course.wardrobe(:finale).slipped_coat()
  holds: List<(Input, u8)> = [
    (Input { heading: 2 }, 44),
    (Input { heading: 6 }, 164),
    (Input { heading: 8 }, 60),
  ]
  var first = Race(finale), again = Race(finale)
  skate(edit first, holds)
  expect first.tape.text().starts_with("c44g164i26xi") and first.run.shoves == 0
  again.set_ghost(Tape.from_text(first.tape.text()))
  skate(edit again, [(Input {}, 200), (Input {}, 68)])
  expect again.ghost?.run == first.run
}

test "the Tailor's lesson is played just as he taped it" {
  coat = Course.wardrobe(each(Design.all)).slipped_coat()
  his = tailors_tape(coat) else panic("the Tailor mends every coat")
  var race = Race(coat), playback = Playback(his)
  for _ in 0..his.ticks() { race.step(playback.next()) }
  expect race.run.is_finished() and race.tape == his
}

// A player picks up speed, brakes or doesn't, and then presses Undo a few times.
data Stroke { heading: Heading, run_up: u8, braking: u8, presses: Presses }
type Presses = Int where 0 <= it <= 3

fn inputs_of(stroke: Stroke) -> List<Input> {
  List.filled(40 + stroke.run_up % 64, Input { heading: stroke.heading })
    + List.filled(stroke.braking % 128, Input { is_braking: true })
}

// The model is a pile of the coats that the player has seen.
test "Undo goes back through the coats that were there, and a ghost does the same" (
  design: Design,
  strokes: List<Stroke>,
) {
  start = Course.wardrobe(design).slipped_coat()
  var race = Race(start), pile: List<Coat> = [start], seen = List<(Coat, Vector, Int)>()
  for stroke in strokes {
    for input in inputs_of(stroke) {
      if race.run.is_finished() { break }
      race.step(input)
      if race.run.shoves == pile.size { pile.push(race.run.coat) }
      seen.push((race.run.coat, race.run.skater.position, race.run.shoves))
    }

    before = copy race.run
    for _ in 0..stroke.presses {
      race.undo()
      if pile.size > 1 and before.skid is none and not before.is_finished() { _ = pile.pop() }
      expect race.run.coat == pile.last() and race.run.shoves == pile.size - 1
    }

    expect race.run.skater == before.skater and race.run.skid == before.skid
    expect race.run.ticks == before.ticks and race.run.deflected == before.deflected
  }

  var ghost = Run(start)
  var playback = Playback(Tape.from_text(race.tape.text()) else panic("it reads back"))
  for player in seen {
    ghost.step(playback.next())
    expect (ghost.coat, ghost.skater.position, ghost.shoves) == player
  }
}

test "several undos go on the tape with the next tick, and a press that does nothing doesn't" {
  arlecchino = Course.wardrobe(:arlecchino).slipped_coat()
  var race = Race(arlecchino), again = Race(arlecchino)
  race.undo()
  skate(edit race, [(Input { heading: 6 }, 100), (Input { is_braking: true }, 50)])
  race.undo()
  skate(edit race, [(Input { is_braking: true }, 50)])
  expect race.run.shoves == 3 and race.tape.text() == "g100Q100"
  for _ in 0..5 { race.undo() }
  skate(edit race, [(Input {}, 10)])
  expect race.run.coat == arlecchino and race.tape.text() == "g100Q100u3q1q9"

  // The ghost's undos are of its own coat, even if it joins after them.
  skate(edit again, [(Input { heading: 6 }, 70), (Input { is_braking: true }, 140)])
  again.set_ghost(race.tape)
  expect again.ghost?.run == race.run and again.run.shoves > 0
}
