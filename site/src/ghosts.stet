// The runs that can be raced as ghosts on the chosen coat.
import ./chosen
import ./rules/challenge { Challenge }
import ./rules/link { Link }
import ./rules/tailor { tailors_tape }
import ./rules/tape { Tape }
import ./saved

pub table Rival | label: Str    | mention: Str {
  nobody        | "Nobody"      | "nobody"
  tailor        | "The Tailor"  | "the Tailor"
  best          | "Your best"   | "your best"
  last          | "Last run"    | "your last run"
  friend        | "Your friend" | "your friend"
}

var last_tape: Tape? = none

// The run that came in the latest link, which may be for another coat.
var challenge: Challenge? = none

live tailor_tape = tailors_tape(chosen.course.slipped_coat())

pub live tailor_ticks = @tailor_tape.map(tape => tape.ticks())

// A rival's run on this course, if there is one.
pub fn tape_of(rival: Rival) -> Tape? {
  match rival {
    :nobody => none
    :tailor => @tailor_tape
    :best => Tape.from_text((try saved.records.get(chosen.course)).tape)
    :last => @last_tape
    :friend => if @challenge is some(sent) and sent.course == chosen.course {
      sent.tape
    } else {
      none
    }
  }
}

// There's no ghost on a first attempt, since it would give the puzzle away.
pub fn usual_rival() -> Rival {
  if tape_of(:friend) is not none { return :friend }
  if tape_of(:best) is none { :nobody } else { :best }
}

pub fn set_last_run(tape: Tape?) { @last_tape = tape }

pub fn set_friend_from(link: Link) {
  @challenge = if link is :ghost(sent, _) { sent } else { none }
}
