import ./course { Course }
import ./tailor { tailors_tape }

const columbine = Course.wardrobe(:columbine).slipped_coat()

fn tailors() -> Tape {
  tailors_tape(columbine) else panic("the Tailor mends every coat")
}

fn skate(edit race: Race, holds: [(Input, u8)]) {
  for (input, ticks) in holds {
    for _ in 0..ticks { race.step(input) }
  }
}

test "a ghost makes no difference to the player's run" (holds: List<(Input, u8)>) {
  var alone = Race(columbine), haunted = Race(columbine)
  haunted.set_ghost(tailors())
  skate(edit alone, holds)
  skate(edit haunted, holds)
  expect alone.run == haunted.run
}

test "the ghost of a run is just where the player was, tick for tick" (holds: List<(Input, u8)>) {
  var first = Race(columbine), again = Race(columbine)
  skate(edit first, holds)
  again.set_ghost(first.tape)
  for hold in holds {
    skate(edit again, [hold])
    expect again.ghost?.run == again.run
  }
}

test "a ghost that joins late catches up" {
  var early = Race(columbine), late = Race(columbine)
  early.set_ghost(tailors())
  skate(edit early, [(Input {}, 250), (Input {}, 200)])
  skate(edit late, [(Input {}, 250), (Input {}, 200)])
  late.set_ghost(tailors())
  expect late == early
}

test "nothing more is taped after the finish" {
  var race = Race(columbine), playback = Playback(tailors())
  for _ in 0..tailors().ticks() + 50 { race.step(playback.next()) }
  expect race.run.is_finished() and race.tape == tailors()
}
