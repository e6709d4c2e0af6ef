// Turns keys, a mouse and fingers into the input for each tick.
import ./rules/input { Input, heading_toward }
import ./rules/rink { Rink }
import ./rules/vector { Vector }

// A drag anywhere on the stage works as a joystick. These are in pixels.
const stick_reach = 42.0
const stick_slack = 10.0

// Its points are in the window, since the stage can scroll under a finger that's holding still.
pub data Stick { pointer: Int, base: Vector, tip: Vector, has_moved: Bool = false }

// What can hold the brake down. Several may at once, and each lets go only of its own hold.
pub type Holder = space | pointer(id: Int)

pub var stick: Stick? = none

// Keys go by their place on the keyboard, so that W, A, S and D suit every layout.
var held_keys = Set<Text>()
var brake_holders = Set<Holder>()

// A tap can begin and end between two ticks, so it's remembered until a tick has seen it.
var is_brake_tapped = false

pub live is_steering = keys_push().length() > 0.0 or stick_push().length() > 0.0
pub live is_brake_held = not @brake_holders.is_empty()

pub fn next_input(rink: Rink) -> Input {
  is_braking = @is_brake_held or @is_brake_tapped
  @is_brake_tapped = false
  heading = heading_toward(keys_push())
  if heading is not none { return Input { heading, is_braking } }
  Input { heading: rink.heading_along(stick_push()), is_braking }
}

pub fn is_steering_key(code: Str) -> Bool { push_of(code) != Vector {} }

pub fn press_key(code: Str) { @held_keys.add(code) }
pub fn release_key(code: Str) { @held_keys.swap_remove(code) }

pub fn press_brake(holder: Holder) {
  @brake_holders.add(holder)
  @is_brake_tapped = true
}

pub fn release_brake(holder: Holder) { @brake_holders.swap_remove(holder) }

pub fn forget_tap() { @is_brake_tapped = false }

// A second finger digs in while the first goes on steering.
pub fn touch(event: PointerEvent) {
  if @stick is some(held) and held.pointer != event.id {
    @is_brake_tapped = true
  } else {
    at = place_in_window(event)
    @stick = Stick { pointer: event.id, base: at, tip: at }
  }
}

// The base is pulled along behind a long drag, so that a flick back is always a short one.
pub fn drag(event: PointerEvent) {
  held = @stick else return
  if held.pointer != event.id { return }
  tip = place_in_window(event)
  lean = (tip - held.base).limited_to(stick_reach)
  has_moved = held.has_moved or lean.length() > stick_slack
  @stick = Stick { pointer: event.id, base: tip - lean, tip, has_moved }
}

// A press that never became a drag is a tap, which digs in.
pub fn lift(event: PointerEvent) {
  held = @stick else return
  if held.pointer != event.id { return }
  if not held.has_moved { @is_brake_tapped = true }
  @stick = none
}

// A press that the browser interrupts isn't a tap.
pub fn cancel(event: PointerEvent) {
  if @stick?.pointer == event.id { @stick = none }
}

pub fn release_all() {
  @held_keys = Set<Text>()
  @brake_holders = Set<Holder>()
  @is_brake_tapped = false
  @stick = none
}

fn place_in_window(event: PointerEvent) -> Vector {
  Vector { x: event.client_x, y: event.client_y }
}

fn keys_push() -> Vector {
  var push = Vector {}
  for code in @held_keys { push += push_of(code) }
  Vector { x: push.x.clamp(-1.0, 1.0), y: push.y.clamp(-1.0, 1.0) }
}

fn stick_push() -> Vector {
  held = @stick else return Vector {}
  lean = held.tip - held.base
  if lean.length() > stick_slack { lean } else { Vector {} }
}

table push_of(code: Str) -> Vector {
  "ArrowLeft" or "KeyA"  => Vector { x: -1.0 }
  "ArrowRight" or "KeyD" => Vector { x: 1.0 }
  "ArrowUp" or "KeyW"    => Vector { y: -1.0 }
  "ArrowDown" or "KeyS"  => Vector { y: 1.0 }
  else                   => Vector {}
}
