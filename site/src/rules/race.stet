// The player's run, taped as it goes, beside a ghost's.
import ./coat { Coat }
import ./input { Input }
import ./run { Run, replayed }
import ./tape { Playback, Tape }

// A ghost skates on a coat of its own, so neither can get in the other's way.
pub type Ghost { pub readonly run: Run, pub readonly final_ticks: Int, playback: Playback }

pub type Race {
  start: Coat,
  pub readonly run: Run,
  pub readonly tape: Tape,
  pub readonly ghost: Ghost? = none,
}
  // The page only plays through a Race, so this holds it to the rules that are proved of Run.step.
  // It also means that playing the tape again gives the very same run, whatever the ghost did.
  claim identical(some(@run), replayed(@start, @tape.inputs()))
  claim @run.ticks == @tape.inputs().size

pub fn Race.new(start: Coat) -> Race {
  claim identical(result.run, Run(start)) and result.ghost is none

  Race { start, run: Run(start), tape: Tape() }
}

// A ghost that joins late is put where it would have been by now.
pub fn Race.set_ghost(edit self, tape: Tape?) {
  claim identical(@run, old @run)

  @ghost = tape.map(played => {
    var ghost = Ghost { run: Run(@start), final_ticks: played.ticks(), playback: Playback(played) }
    for _ in 0..@run.ticks { ghost.step() }
    ghost
  })
}

pub fn Race.step(edit self, input: Input) {
  claim identical(some(@run), (old @run).stepped(input))
  claim if (old @run).is_finished() {
    identical(self, old self)
  } else {
    @tape.inputs() == old @tape.inputs() + [input]
  }

  if @run.is_finished() { return }
  @tape.record(input)
  @run.step(input)
  if edit @ghost is some(ghost) { ghost.step() }
}

fn Ghost.step(edit self) { @run.step(@playback.next()) }
