// Show me, in which the Tailor mends the coat while the player watches.
import ./game
import ./ghosts
import ./rules/input { Input }
import ./rules/tape { Playback, Tape }

var playback = Playback(Tape())

pub fn toggle() {
  was_watching = game.phase == :watching
  game.restart()
  if was_watching { return }
  @playback = Playback(ghosts.tape_of(:tailor) else return)
  game.start_watching()
}

pub fn next_input() -> Input { @playback.next() }

task end_lesson {
  run while game.phase == :watching and game.race.run.is_finished()

  await sleep(1.5s)
  game.set_up_race()
}
