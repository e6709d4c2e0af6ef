// Whether the player is in the workshop. It covers the stage, and even the Tailor waits for it.
import ./game

pub var is_in_workshop = false

pub fn enter_workshop() {
  game.pause()
  @is_in_workshop = true
}

pub fn leave_workshop() { @is_in_workshop = false }
