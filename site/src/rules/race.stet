// The player's run, taped as it goes, beside a ghost's.
import ./coat { Coat }
import ./input { Input }
import ./run { Run, replayed }
import ./tape { Playback, Tape }

// A ghost skates on a coat of its own, so neither can get in the other's way.
pub type Ghost { pub readonly run: Run, pub readonly final_ticks: Int, playback: Playback }

pub type Race {
  pub readonly start: Coat,
  pub readonly run: Run,
  pub readonly tape: Tape,
  pub readonly ghost: Ghost? = none,

  // The shoves that have been taken back since the last tick, which are taped with the next.
  pub readonly undos: u32 = 0,
}
  // The page only plays through a Race, so this holds it to the rules that are proved of Run.step.
  // It also means that playing the tape again gives the very same run, whatever the ghost did.
  claim replayed(@start, @tape.inputs()) is some(taped) and identical(@run, taped.undone(@undos))
  // So a finished run's tape lacks nothing.
  claim if @run.is_finished() { @undos == 0 }
  claim @run.ticks == @tape.inputs().size
  // A ghost has had just as many ticks of its own tape as the player has had.
  claim if @ghost is some(ghost) { ghost.has_skated(@start, @run.ticks) }

pub fn Race.new(start: Coat) -> Race {
  claim identical(result.run, Run(start)) and result.ghost is none and result.undos == 0

  Race { start, run: Run(start), tape: Tape() }
}

// A ghost that joins late is put where it would have been by now.
pub fn Race.set_ghost(edit self, tape: Tape?) {
  claim identical(@run, old @run) and identical(@tape, old @tape) and @undos == old @undos
  claim @ghost?.playback.tape == tape

  @ghost = tape.map(played => {
    var ghost = Ghost { run: Run(@start), final_ticks: played.ticks(), playback: Playback(played) }
    for tick in 0..@run.ticks {
      invariant ghost.has_skated(@start, tick) and ghost.playback.tape == played

      proof one_more_input(@start, played.inputs(), tick)
      ghost.step()
    }

    ghost
  })
}

// This works between any two ticks, so it shows at once even in a run that's paused.
pub fn Race.undo(edit self) {
  claim identical(@run, (old @run).undone(1))
  claim identical(@tape, old @tape) and identical(@ghost, old @ghost)

  // A press that does nothing leaves no mark on the tape.
  claim if @run.shoves == old @run.shoves { identical(self, old self) }

  if not @run.can_undo() { return }
  @run.undo()
  @undos += 1
}

// The race puts its own marks on the input, in place of any that it comes with.
pub fn Race.step(edit self, input: Input) {
  spec marked = Input { ..(old @run).excusing(input), undos: 0 }
  claim identical(some(@run), (old @run).stepped(marked)) and @undos == 0
  claim if (old @run).is_finished() {
    identical(self, old self)
  } else {
    @tape.inputs() == old @tape.inputs() + [Input { ..marked, undos: old @undos }]
  }

  claim @ghost?.playback.tape == old @ghost?.playback.tape

  // A player who goes on holding a deflected heading moves nothing, and it stays deflected.
  spec is_holding = input.heading is not none and input.heading == old @run.deflected
  claim if is_holding and not input.is_braking and old @run.skid is none {
    @run.skid is none and @run.coat == old @run.coat and @run.deflected == input.heading
  }

  if @run.is_finished() { return }
  if @ghost is some(ghost) {
    proof one_more_input(@start, ghost.playback.tape.inputs(), @run.ticks)
  }

  played = Input { ..@run.excusing(input), undos: 0 }
  @tape.record(Input { ..played, undos: @undos })
  @undos = 0
  @run.step(played)
  if edit @ghost is some(ghost) { ghost.step() }
}

fn Ghost.step(edit self) {
  spec inputs = old @playback.tape.inputs()
  claim identical(some(@run), (old @run).stepped(inputs.get(old @playback.place()) else Input {}))
  claim @playback.place() == min(old @playback.place() + 1, inputs.size)
  claim identical(@playback.tape, old @playback.tape) and @final_ticks == old @final_ticks

  @run.step(@playback.next())
}

spec fn Ghost.has_skated(self, start: Coat, ticks: Int) -> Bool {
  inputs = @playback.tape.inputs()
  identical(some(@run), replayed(start, first_inputs(inputs, ticks)))
    and @playback.place() == min(ticks, inputs.size)
    and @final_ticks == inputs.size
}

// Past the end of its tape, a ghost coasts.
spec fn first_inputs(inputs: [Input], ticks: Int) -> [Input] {
  range_list(0, ticks).map(tick => inputs.get(tick) else Input {})
}

proof fn one_more_input(start: Coat, inputs: [Input], ticks: Int) {
  require ticks >= 0
  claim if replayed(start, first_inputs(inputs, ticks)) is some(run) {
    identical(
      replayed(start, first_inputs(inputs, ticks + 1)),
      run.stepped(inputs.get(ticks) else Input {}),
    )
  }

  prove first_inputs(inputs, ticks + 1)[..ticks] == first_inputs(inputs, ticks)
}

// The ghost of a run is just where the player was, on every tick of it. Only what was undone since
// the last tick is still to come.
pub proof fn ghost_repeats_its_run(first: Race, again: Race) {
  require identical(first.start, again.start) and again.run.ticks <= first.run.ticks
  claim if again.ghost is some(ghost) and ghost.playback.tape == first.tape {
    identical(some(ghost.run), replayed(first.start, first.tape.inputs()[..again.run.ticks]))
      and (again.run.ticks < first.run.ticks or identical(ghost.run.undone(first.undos), first.run))
  }
}
