// The inputs of a run, from which it can be played again as a ghost.
import ./coat { Coat }
import ./input { Heading, Input }
import ./run { Run, replayed }

type Ticks = Int where it >= 1

data Hold { input: Input, ticks: Ticks }

pub type Tape { holds: List<Hold> = [] }

pub fn Tape.new() -> Tape { Tape {} }

// The input for each tick.
pub spec fn Tape.inputs(self) -> [Input] { spelled_out(@holds) }

spec fn spelled_out(holds: [Hold]) -> [Input] {
  holds.flat_map(hold => repeated(hold.input, hold.ticks))
}

spec fn repeated(input: Input, ticks: Int) -> [Input] { range_list(0, ticks).map(_ => input) }

pub fn Tape.record(edit self, input: Input) {
  claim @ticks() == old @ticks() + 1
  claim @inputs() == old @inputs() + [input]

  if edit @holds.last() is some(last) and last.input == input {
    last.ticks += 1
  } else {
    @holds.push(Hold { input, ticks: 1 })
  }
}

pub fn Tape.ticks(self) -> Int {
  claim result == @inputs().size

  @holds.sum(hold => hold.ticks)
}

// Plays the whole tape at once.
pub fn Tape.played_on(self, coat: Coat) -> Run {
  claim identical(some(result), replayed(coat, @inputs()))

  var run = Run(coat)
  for at, hold in @holds {
    invariant identical(some(run), replayed(coat, spelled_out(@holds[..at])))

    for tick in 0..hold.ticks {
      invariant identical(
        some(run),
        replayed(coat, spelled_out(@holds[..at]) + repeated(hold.input, tick)),
      )

      run.step(hold.input)
    }
  }

  run
}

// Each hold is written as a letter and a count of ticks, as in "c40Q1". The letters from a to p
// are the headings and q is none, and a capital means that the brake is on. An x comes before
// the letter of an input that's excused, and before that a u and a count, if it has any undos.
pub fn Tape.text(self) -> Text {
  @holds.map(hold => "{marks_for(hold.input)}{letter_for(hold.input)}{hold.ticks}").join("")
}

pub fn Tape.from_text(text: Str) -> Tape? {
  var holds = List<Hold>(), at = 0
  while at < text.size {
    undos = if text[at] == 'u' { try read_count(text, edit at) } else { 0 }
    is_excused = text.bytes.get(at) == 'x'
    if is_excused { at += 1 }
    input = Input { ..try input_for(try text.bytes.get(at)), is_excused, undos }
    holds.push(Hold { input, ticks: try read_count(text, edit at) })
  }

  Tape { holds }
}

// Reads the count that follows the letter at `at`, and moves past both. It's never 0, and is a u32
// so that the total can't overflow.
fn read_count(text: Str, edit at: Int) -> u32? {
  start = at + 1
  at = text.bytes.skip(start, digits)
  count = try u32.of(try text.bytes[start..at].parse_digits(10))
  if count == 0 { none } else { count }
}

// Gives a tape's inputs back one tick at a time.
pub type Playback { pub readonly tape: Tape, hold: Int = 0, ticks_played: Int = 0 }
  claim 0 <= @hold <= @tape.holds.size
  claim if @hold < @tape.holds.size {
    0 <= @ticks_played < @tape.holds[@hold].ticks
  } else {
    @ticks_played == 0
  }

pub fn Playback.new(tape: Tape) -> Playback {
  claim result.tape == tape and result.place() == 0

  Playback { tape }
}

// How many of the tape's inputs have been given back.
pub spec fn Playback.place(self) -> Int { spelled_out(@tape.holds[..@hold]).size + @ticks_played }

// Once the tape has run out, nobody is steering.
pub fn Playback.next(edit self) -> Input {
  claim identical(@tape, old @tape)
  claim result == (@tape.inputs().get(old @place()) else Input {})
  claim @place() == min(old @place() + 1, @tape.inputs().size)

  hold = @tape.holds.get(@hold) else return Input {}
  input = hold.input
  @ticks_played += 1
  if @ticks_played == hold.ticks {
    @hold += 1
    @ticks_played = 0
  }

  input
}

const digits = ascii_set("0123456789")
const gliding_letters = "abcdefghijklmnopq"
const braking_letters = "ABCDEFGHIJKLMNOPQ"

fn marks_for(input: Input) -> Text {
  undos = if input.undos > 0 { "u{input.undos}" } else { "" }
  if input.is_excused { "{undos}x" } else { undos }
}

fn letter_for(input: Input) -> Char {
  letters = if input.is_braking { braking_letters } else { gliding_letters }
  Char(letters[input.heading else 16])
}

fn input_for(letter: u8) -> Input? {
  if gliding_letters.bytes.find(letter) is some(at) { return Input { heading: Heading.of(at) } }
  Input { heading: Heading.of(try braking_letters.bytes.find(letter)), is_braking: true }
}
