// A finished run, written so that it can be sent to a friend in a link.
import ./course { Course }
import ./skater { ticks_a_second }
import ./tape { Tape }

// A challenge is played through when it's read, so a longer one could hold up the page.
pub const longest_challenge = 30 * 60 * ticks_a_second

pub data Challenge { course: Course, tape: Tape }

pub fn Challenge.text(self) -> Text { "{@course.key()}-{@tape.text()}" }

// A link carries no time of its own to be believed. It's only accepted if its inputs mend the coat,
// on their last tick.
pub fn Challenge.from_text(text: Str) -> Challenge? {
  (key, inputs) = text.cut('-')
  course = try Course.from_key(key)
  tape = try Tape.from_text(try inputs)
  if tape.ticks() > longest_challenge { return none }
  run = tape.played_on(course.slipped_coat())
  if not run.is_finished() or run.ticks != tape.ticks() { return none }
  Challenge { course, tape }
}
