// How the button glides, steers and bounces. Speeds are in the rink's units a second.
import ./cloth { Fabric }
import ./rink
import ./shift { Way }
import ./vector { Vector }

pub const ticks_a_second = 100
pub const tick_seconds = 1.0 / F64(ticks_a_second)

pub const top_speed = 400.0

// At this speed or more, an edge that digs in takes its strip along.
pub const biting_speed = 150.0

// Even from top speed, a button that meets the piping head on comes off it too slowly to bite.
// A glancing bounce can leave it fast enough.
const bounce = 0.3

const braking_drag = 14.0

// The cosine of 120 degrees.
const sharp_turn_cosine = -0.5

// `drag` is the share of its speed that the button loses in a second, and `grip` is the same for
// the part of it that's sideways to where the player steers.
data Handling { push: F64, drag: F64, grip: F64 }

table handling(fabric: Fabric) -> Handling {
  :silk   => Handling { push: 500.0, drag: 0.6, grip: 2.0 }
  :velvet => Handling { push: 600.0, drag: 2.3, grip: 8.0 }
}

pub data Skater { position: Vector, velocity: Vector = Vector {} }

// The button's velocity as it meets the piping, and as it leaves.
pub data Bounce { before: Vector, after: Vector }

// Whether it threw the button further from a direction that hadn't been a sharp turn. The turn
// needn't be sharp yet, since the cloth's grip can go on to tighten it.
pub fn Bounce.deflects_from(self, direction: Vector) -> Bool {
  not is_sharp_turn(@before, direction)
    and @after.with_length(1.0).dot(direction) < @before.with_length(1.0).dot(direction)
}

pub fn Skater.speed(self) -> F64 { @velocity.length() }

// `steering` has a length of one, if the player is steering at all.
pub fn Skater.glide(edit self, fabric: Fabric, steering: Vector?) -> ignorable Bounce? {
  feel = handling(fabric)
  if steering is some(direction) {
    sideways = @velocity - direction * @velocity.dot(direction)
    @velocity += (direction * feel.push - sideways * feel.grip) * tick_seconds
  }

  @roll_on(feel.drag)
}

pub fn Skater.brake(edit self) -> Bounce? { @roll_on(braking_drag) }

pub fn is_sharp_turn(travel: Vector, direction: Vector) -> Bool {
  travel.dot(direction) < sharp_turn_cosine * travel.length()
}

// The way that a skid pushes. A skid that's dead level or dead upright is as near to one strip as
// to the other, and takes the one that's clockwise from it.
pub fn skid_way(velocity: Vector) -> Way {
  // The push never goes against the skid, across the coat or down it.
  claim not (velocity.x > 0.0 and result.across < 0)
    and not (velocity.x < 0.0 and result.across > 0)
  claim not (velocity.y > 0.0 and result.down < 0) and not (velocity.y < 0.0 and result.down > 0)

  // A skid that's level or upright is turned clockwise.
  claim if velocity.y == 0.0 and (velocity.x > 0.0 or velocity.x < 0.0) {
    result.down == result.across
  }

  claim if velocity.x == 0.0 and (velocity.y > 0.0 or velocity.y < 0.0) {
    result.across == -result.down
  }

  is_rightward = velocity.x > 0.0 or (velocity.x == 0.0 and velocity.y < 0.0)
  is_downward = velocity.y > 0.0 or (velocity.y == 0.0 and velocity.x > 0.0)
  if is_downward {
    if is_rightward { :down_right } else { :down_left }
  } else {
    if is_rightward { :up_right } else { :up_left }
  }
}

fn Skater.roll_on(edit self, drag: F64) -> Bounce? {
  @velocity = (@velocity * (1.0 - drag * tick_seconds)).limited_to(top_speed)
  reached = @position + @velocity * tick_seconds
  @position = rink.kept_inside(reached)
  if reached == @position { return none }
  before = @velocity
  if reached.x != @position.x { @velocity.x *= -bounce }
  if reached.y != @position.y { @velocity.y *= -bounce }
  Bounce { before, after: @velocity }
}
