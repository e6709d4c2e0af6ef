import ./course { Course }

fn tape_of(inputs: [Input]) -> Tape {
  var tape = Tape()
  for input in inputs { tape.record(input) }
  tape
}

fn stretched(holds: [(Input, u8)]) -> List<Input> {
  holds.flat_map(((input, ticks)) => List.filled(ticks, input))
}

test "a tape is written as letters and counts" {
  inputs = stretched([(Input { heading: 2 }, 40), (Input { is_braking: true }, 1), (Input {}, 12)])
  expect tape_of(inputs).text() == "c40Q1q12"
  expect tape_of(inputs).ticks() == 53
  expect tape_of([Input { heading: 8 }, Input { heading: 8, is_excused: true }]).text() == "i1xi1"
}

test "undos are written before the tick that follows them" {
  inputs = [Input { undos: 12 }, Input {}, Input { heading: 8, is_excused: true, undos: 1 }]
  expect tape_of(inputs).text() == "u12q1q1u1xi1" and tape_of(inputs).ticks() == 3
  expect Tape.from_text("u12q1q1u1xi1") == tape_of(inputs)
}

test "an undo needs a count, and a tick to follow it" {
  text = each("u", "u1", "c3u1", "u1x", "uc3", "u0c3", "u1u1c3", "xu1c3", "u4294967296c3")
  expect Tape.from_text(text) is none
}

test "a tape reads back from its text" (holds: List<(Input, u8)>) {
  tape = tape_of(stretched(holds))
  expect Tape.from_text(tape.text()) == tape
}

test "so does a tape of holds that last for hours" (holds: List<(Input, u32)>) {
  tape = Tape { holds: holds.map(((input, ticks)) => Hold { input, ticks: max(Int(ticks), 1) }) }
  expect Tape.from_text(tape.text()) == tape
}

test "text that isn't a tape is refused" {
  expect Tape.from_text(
    each("4", "c", "c0", "z3", "c3 ", "c-3", "é1", "c99999999999", "x", "x3", "xxc3", "c3x")
  ) is none
}

test "playback gives the inputs that were recorded, and then none" (holds: List<(Input, u8)>) {
  inputs = stretched(holds)
  var playback = Playback(tape_of(inputs))
  for input in inputs { expect playback.next() == input }
  expect playback.next() == Input {}
}

test "a tape plays out just as the run did" (holds: List<(Input, u8)>) {
  coat = Course.wardrobe(:columbine).slipped_coat()
  var run = Run(coat)
  for input in stretched(holds) { run.step(input) }
  expect tape_of(stretched(holds)).played_on(coat) == run
}
