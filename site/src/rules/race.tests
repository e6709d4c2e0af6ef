import random
import ./course { Course }
import ./input { Heading }
import ./skater { is_sharp_turn }
import ./tailor { tailors_tape }
import ./wardrobe { Design }

const columbine = Course.wardrobe(:columbine).slipped_coat()

fn tailors() -> Tape {
  tailors_tape(columbine) else panic("the Tailor mends every coat")
}

fn skate(edit race: Race, holds: [(Input, u8)]) {
  for (input, ticks) in holds {
    for _ in 0..ticks { race.step(input) }
  }
}

test "a ghost makes no difference to the player's run" (holds: List<(Input, u8)>) {
  var alone = Race(columbine), haunted = Race(columbine)
  haunted.set_ghost(tailors())
  skate(edit alone, holds)
  skate(edit haunted, holds)
  expect alone.run == haunted.run
}

test "the ghost of a run is just where the player was, tick for tick" (holds: List<(Input, u8)>) {
  var first = Race(columbine), again = Race(columbine)
  skate(edit first, holds)
  again.set_ghost(first.tape)
  for hold in holds {
    skate(edit again, [hold])
    expect again.ghost?.run == again.run
  }
}

test "a ghost that joins late catches up" {
  var early = Race(columbine), late = Race(columbine)
  early.set_ghost(tailors())
  skate(edit early, [(Input {}, 250), (Input {}, 200)])
  skate(edit late, [(Input {}, 250), (Input {}, 200)])
  late.set_ghost(tailors())
  expect late == early
}

test "nothing more is taped after the finish" {
  var race = Race(columbine), playback = Playback(tailors())
  for _ in 0..tailors().ticks() + 50 { race.step(playback.next()) }
  expect race.run.is_finished() and race.tape == tailors()
}

fn gap_to_piping(race: Race) -> F64 {
  at = race.run.skater.position
  min(min(at.x, 600.0 - at.x), min(at.y, 600.0 - at.y))
}

fn is_sharp(race: Race, heading: Heading) -> Bool {
  is_sharp_turn(race.run.skater.velocity, race.run.rink.direction(heading))
}

// Races that have wandered near to the piping at speed. A random run seldom bounces hard.
fn near_the_piping(design: Design) -> List<Race> {
  var found = List<Race>(), rng = random.new(1)
  start = Race(Course.wardrobe(design).slipped_coat())
  while found.size < 2000 {
    var race = copy start
    for _ in 0..5 {
      input = Input { heading: Heading.of(rng.below(16)) }
      for _ in 0..20 + rng.below(120) {
        was_clear = gap_to_piping(race) > 12.0
        race.step(input)
        is_fast = race.run.skid is none and race.run.skater.speed() > 200.0
        if was_clear and gap_to_piping(race) <= 12.0 and is_fast { found.push(race) }
      }
    }
  }

  found
}

// Holds a heading, and says whether the piping made it look sharp while the button could bite.
fn expect_no_shove_by_bounce(take race: Race, heading: Heading) -> Bool {
  // A wider turn can tighten into a sharp one by itself, as the cloth grips.
  var is_innocent = race.run.skater.velocity.dot(race.run.rink.direction(heading)) >= 0.0
  var was_at_risk = false
  for _ in 0..60 {
    was_sharp = is_sharp(race, heading)
    if is_innocent and was_sharp and race.run.aim() is not none { was_at_risk = true }
    race.step(Input { heading })
    if race.run.skid is not none {
      expect not is_innocent
      break
    }

    is_bounce = gap_to_piping(race) == 0.0
    if is_bounce and not was_sharp and is_sharp(race, heading) { is_innocent = true }
  }

  was_at_risk
}

test "no heading that's held becomes a sharp turn by bouncing, on any coat" {
  set_time_limit(120s)
  var at_risk = 0
  for design in Design.all {
    for race in near_the_piping(design) {
      for heading in 0..16 { at_risk += Int(expect_no_shove_by_bounce(race, heading)) }
    }
  }

  // Otherwise this would pass without trying anything.
  expect at_risk >= 30
}

test "the ghost of a run that glided on from a bounce does so too, from its tape's text" {
  finale = Course.wardrobe(:finale).slipped_coat()
  holds: List<(Input, u8)> = [
    (Input { heading: 2 }, 44),
    (Input { heading: 6 }, 164),
    (Input { heading: 8 }, 60),
  ]
  var first = Race(finale), again = Race(finale)
  skate(edit first, holds)
  expect first.tape.text().starts_with("c44g164i26xi") and first.run.shoves == 0
  again.set_ghost(Tape.from_text(first.tape.text()))
  skate(edit again, [(Input {}, 200), (Input {}, 68)])
  expect again.ghost?.run == first.run
}

test "the Tailor's lesson is played just as he taped it" {
  coat = Course.wardrobe(each(Design.all)).slipped_coat()
  his = tailors_tape(coat) else panic("the Tailor mends every coat")
  var race = Race(coat), playback = Playback(his)
  for _ in 0..his.ticks() { race.step(playback.next()) }
  expect race.run.is_finished() and race.tape == his
}
