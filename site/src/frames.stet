// The loop that turns the screen's frames into the game's ticks, and what moves between two ticks.
import ./controls
import ./game
import ./lesson
import ./rules/input { Input }
import ./rules/run { starting_point }
import ./rules/skater { tick_seconds }
import ./rules/thread { Thread }
import ./sewing

// A long gap between frames counts as this many seconds, so that a stutter doesn't fling the
// button.
const longest_frame = 0.1

// How far the screen is into the next tick, from 0 to 1.
pub var lead = 0.0

pub var thread = Thread(starting_point)

live is_moving = game.phase is :skating | :watching
  and not game.race.run.is_finished()
  and not sewing.is_in_workshop

pub fn start_over() {
  @lead = 0.0
  @thread = Thread(starting_point)
}

task skate {
  run while @is_moving

  var last_frame = await Window.next_frame()
  loop {
    now = await Window.next_frame()
    @lead += min((now - last_frame) / 1000.0, longest_frame) / tick_seconds
    last_frame = now
    while @lead >= 1.0 and @is_moving {
      @lead -= 1.0
      game.tick(next_input())
    }

    if game.phase == :finished { @lead = 0.0 }
    @thread.drag_to(game.race.run.button_at(@lead))
  }
}

fn next_input() -> Input {
  if game.phase == :watching {
    lesson.next_input()
  } else {
    controls.next_input(game.race.run.rink)
  }
}
