import ./controls
import ./game
import ./views/stage { Stage }

view Page() {
  <main class="theater dark" on.keydown={press(event)} on.keyup={release(event)}>
    <Stage/>
  </main>
}

fn press(event: KeyEvent) {
  if event.ctrl or event.meta or event.alt { return }
  if controls.is_steering_key(event.code) {
    event.prevent_default()
    controls.press_key(event.code)
    game.wake()
  } else if event.code == "Space" and game.phase == :skating {
    event.prevent_default()
    controls.press_brake()
  }
}

fn release(event: KeyEvent) {
  if event.code == "Space" { controls.release_brake() } else { controls.release_key(event.code) }
}
