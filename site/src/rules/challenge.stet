// A finished run, written so that it can be sent to a friend in a link.
import ./course { Course }
import ./race { Race }
import ./run { replayed }
import ./skater { ticks_a_second }
import ./tape { Tape }

// A challenge is played through when it's read, so a longer one could hold up the page.
const longest_challenge = 30 * 60 * ticks_a_second

pub data Challenge { course: Course, tape: Tape }

// Why a friend's page would refuse a challenge.
pub type Flaw = too_long | does_not_mend

// The challenge that a race on this course makes, once it's finished, unless it took too long.
pub fn Challenge.from_race(course: Course, race: Race) -> Challenge? {
  claim (result is not none) == (race.run.is_finished() and race.run.ticks <= 180_000)
  claim if result is some(made) { made.course == course and made.tape == race.tape }

  // Nobody is given a challenge that a friend's page would find unfair.
  claim if course.slipped_coat() returns start {
    if result is some(made) and identical(race.start, start) { made.is_fair() }
  }

  if not race.run.is_finished() or race.run.ticks > longest_challenge { return none }
  Challenge { course, tape: race.tape }
}

// The challenge that a saved run makes. Its inputs are played through, as a friend's page will.
pub fn Challenge.from_saved(course: Course, inputs: Str) -> Challenge fails Flaw {
  spec saved = Tape.from_text(inputs)
  claim succeeds == (saved is some(tape) and Challenge { course, tape }.is_fair())
  claim if succeeds { result.course == course and result.tape == saved }

  tape = Tape.from_text(inputs) else fail Flaw.does_not_mend
  made = Challenge { course, tape }
  if made.flaw() is some(flaw) { fail flaw }
  made
}

pub fn Challenge.text(self) -> Text { "{@course.key()}-{@tape.text()}" }

// A link carries no time of its own to be believed. It's only accepted if its inputs mend the coat,
// on their last tick.
pub fn Challenge.from_text(text: Str) -> Challenge? {
  // A link that can be read is accepted exactly when it's fair.
  claim result == if parse(text) is some(sent) and sent.is_fair() { some(sent) } else { none }

  sent = try parse(text)
  if sent.flaw() is none { sent } else { none }
}

fn Challenge.flaw(self) -> Flaw? {
  claim (result is none) == @is_fair()
  claim (result == :too_long) == (@tape.inputs().size > 180_000)

  if @tape.ticks() > longest_challenge { return :too_long }
  run = @tape.played_on(@course.slipped_coat())
  if run.is_finished() and run.ticks == @tape.ticks() { none } else { :does_not_mend }
}

fn parse(text: Str) -> Challenge? {
  (key, inputs) = text.cut('-')
  Challenge { course: try Course.from_key(key), tape: try Tape.from_text(try inputs) }
}

spec fn Challenge.is_fair(self) -> Bool {
  inputs = @tape.inputs()
  inputs.size <= 180_000
    and replayed(@course.slipped_coat(), inputs) is some(run)
    and run.coat.worn == @course.pattern()
    and run.ticks == inputs.size
}
