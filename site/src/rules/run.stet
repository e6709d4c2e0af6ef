// One attempt at a coat. It depends on nothing but the inputs that it's given, tick by tick, so the
// same inputs always play out the same way.
import ./cloth { Color, Fabric }
import ./coat { Coat }
import ./input { Heading, Input }
import ./rink { Rink }
import ./shift { Shift, Spot }
import ./skater { Bounce, Skater, biting_speed, is_sharp_turn, skid_way }
import ./skid { Skid, skid_ticks }
import ./vector { Vector }

// A button that's slower than this doesn't stir the cloth at all.
const stirring_speed = 30.0

// The share of its speed that the button carries out of a sharp turn.
const turn_carry = 0.7

// The button has come off the collar.
pub const starting_point = Vector { x: rink.side / 2.0, y: 40.0 }

pub type Run {
  pub readonly coat: Coat,
  pub readonly rink: Rink,
  pub readonly skater: Skater,
  pub readonly skid: Skid? = none,
  pub readonly ticks: Int = 0,
  pub readonly shoves: Int = 0,

  // The heading that a bounce threw the button away from, if it's been held ever since.
  pub readonly deflected: Heading? = none,

  // The coat as it was before each shove that still stands. Shoving a strip back wouldn't do, since
  // that can leave another way home for the chalk to mark.
  pub readonly earlier: List<Coat> = [],
}
  claim if @skid is some(dug) { @coat.wanted.has_strip(dug.shift.strip) }
  // Every shove that's counted can be taken back, and doing so never mends the coat.
  claim @shoves == @earlier.size
  claim every coat in @earlier { coat.wanted == @coat.wanted and not coat.is_mended() }

pub fn Run.new(coat: Coat) -> Run {
  claim result.coat == coat and result.skid is none and result.ticks == 0 and result.shoves == 0
  claim result.deflected is none

  Run { coat, rink: Rink.for_pattern(coat.wanted), skater: Skater { position: starting_point } }
}

// Starts somewhere else than at the collar.
pub fn Run.with_skater(coat: Coat, skater: Skater) -> Run { Run { ..Run(coat), skater } }

pub fn Run.is_finished(self) -> Bool {
  claim result == (@coat.worn.colors == @coat.wanted.colors)

  @coat.is_mended()
}

// The diamond under the button and its color, or none on the lining.
pub fn Run.diamond_under(self) -> (Spot, Color)? {
  // It's the color that's there now, and not the one that belongs there.
  claim match result {
    some((spot, color)) => @rink.spot_under(@skater.position) == spot
      and any index, other in @coat.worn.spots {
        other == spot and @coat.worn.colors[index] == color
      }
    none => every spot in @coat.worn.spots { @rink.spot_under(@skater.position) != spot }
  }

  spot = try @rink.spot_under(@skater.position)
  (spot, @coat.worn.colors[try @coat.worn.spots.find(spot)])
}

// The lining is velvet.
pub fn Run.fabric_under(self) -> Fabric {
  claim (result == :silk) == (@diamond_under() is some((_, :gold | :pearl | :sky)))

  if @diamond_under() is some((_, color)) { color.fabric } else { :velvet }
}

// The shift that digging in would make right now, if the button is fast enough to make one.
pub fn Run.aim(self) -> Shift? {
  spec is_ready = @skid is none and @skater.speed() >= biting_speed
  claim if is_ready and @diamond_under() is some((spot, _)) {
    result == Shift.through(spot, skid_way(@skater.velocity))
  } else {
    result is none
  }

  if @skid is not none { return none }
  dug = try @skid_from_here()
  if dug.bites { dug.shift } else { none }
}

// The shift for the chalk to mark. There's none while a strip is sliding.
pub fn Run.hint(self) -> Shift? {
  claim (result is none) == (@is_finished() or @skid is not none)

  // It's a strip of this coat, and the one that Coat.shove promises will shorten the way home.
  claim if result is some(shift) {
    @coat.worn.has_strip(shift.strip) and shift == @coat.way_home[0]
  }

  if @skid is none { @coat.way_home.first() } else { none }
}

// Where to draw the button, `lead` of the way into the next tick.
pub fn Run.button_at(self, lead: F64) -> Vector {
  rink.kept_inside(
    if @skid is some(dug) {
      dug.start + @rink.stride(dug.shift.way()) * dug.offset(lead: lead)
    } else {
      @skater.position + @skater.velocity * (lead * skater.tick_seconds)
    }
  )
}

// A player's input as it's played and taped. It's only marked where the mark stops a shove, so any
// other run has the tape that it would have had in the first version.
pub fn Run.excusing(self, input: Input) -> Input {
  claim result.heading == input.heading and result.is_braking == input.is_braking

  // A brake is never excused, and nor is a change of heading.
  claim if result.is_excused { not input.is_braking and input.heading == @deflected }
  claim if result.is_excused { @aim() is not none and @turns_sharply(input) }

  is_excused = @holds_deflected(input)
    and not input.is_braking
    and @aim() is not none
    and @turns_sharply(input)
  Input { ..input, is_excused }
}

pub fn Run.can_undo(self) -> Bool { @shoves > 0 and @skid is none and not @is_finished() }

// Takes back the latest shove that still stands.
pub fn Run.undo(edit self) {
  claim identical(self, (old self).undone(1))

  // The button and the clock go on as they were.
  claim identical(@skater, old @skater) and @ticks == old @ticks and @deflected == old @deflected

  // A press never ends a run, or reopens one.
  claim @is_finished() == (old self).is_finished()

  if not @can_undo() { return }
  @coat = @earlier.pop() else panic("there's a coat for each shove")
  @shoves -= 1
}

pub fn Run.step(edit self, input: Input) {
  claim identical(some(self), (old self).stepped(input))

  // A link can ask for billions, so this stops at the first that would do nothing.
  for done in 0..input.undos {
    invariant identical(self, (old self).undone(done))

    if not @can_undo() { break }
    @undo()
  }

  @tick(Input { ..input, undos: 0 })
}

fn Run.tick(edit self, input: Input) {
  claim @coat.wanted == old @coat.wanted and identical(@rink, old @rink)
  claim if (old self).is_finished() { identical(self, old self) }

  // Whatever the player does, a skid runs its course. Only its last tick changes the pattern, by
  // one whole diamond if the edge bit, and otherwise not at all.
  claim if old @skid is some(dug) and not (old self).is_finished() {
    if dug.age + 1 < skid_ticks {
      identical(@skid, some(Skid { ..dug, age: dug.age + 1 })) and @coat == old @coat
    } else if dug.bites {
      @skid is none and @coat.worn == (old @coat.worn).shifted(dug.shift)
    } else {
      @skid is none and @coat == old @coat
    }
  }

  claim if old @skid is none { @coat == old @coat }

  // The clock counts every tick, and the score every shove.
  spec is_settling = old @skid is some(dug) and dug.bites and dug.age + 1 == skid_ticks
  claim if not (old self).is_finished() {
    @ticks == old @ticks + 1 and @shoves == old @shoves + (if is_settling { 1 } else { 0 })
  }

  // Each shove, and nothing else, leaves the coat that it changed for Undo to go back to.
  claim if is_settling and not (old self).is_finished() {
    @earlier == old @earlier + [old @coat]
  } else {
    @earlier == old @earlier
  }

  // A skid pushes the strip that runs its way through the diamond underneath. The lining has none.
  claim if old @skid is none and @skid is some(dug) {
    (old @rink).spot_under(old @skater.position) is some(spot)
      and @coat.worn.spots.has(spot)
      and dug.shift == Shift.through(spot, skid_way(old @skater.velocity))
      and dug.age == 0
  }

  // Braking or turning sharply makes the shift that the game was aiming at, and nothing else
  // makes one. Gliding and gentle turns don't even stir the cloth. A tape can only excuse a heading
  // that was deflected, so a link that's written by hand can't skate as no player could.
  spec is_free = not (old self).is_finished() and old @skid is none
  spec is_digging = input.is_braking
    or (input.heading is some(heading)
      and is_sharp_turn(old @skater.velocity, (old @rink).direction(heading))
      and not (input.is_excused and old @deflected == heading))
  claim if is_free {
    @shoving() == if is_digging { (old self).aim() } else { none }
  }

  claim if is_free and not is_digging { @skid is none }

  // The button glides, and skids, as the cloth that's under it now makes it.
  spec fabric = (old self).fabric_under()
  claim if is_free and @skid is none and not input.is_braking {
    identical(@skater, glided(old @skater, fabric, (old self).steering(input)))
  }

  claim if is_free and @skid is some(dug) { dug.fabric == fabric }

  // A heading counts as deflected from its bounce until it's let go, or the button digs in.
  spec is_deflected = old @deflected == input.heading or (old self).is_deflected_now(input)
  claim if is_free {
    @deflected == if is_deflected and @skid is none { input.heading } else { none }
  }

  if @is_finished() { return }
  @ticks += 1
  if @skid is some(dug) {
    @ride(dug, input)
  } else if @skid_from_here() is some(dug) and @digs_in(dug, input) {
    @skid = dug
    @deflected = none
  } else if input.is_braking {
    @note_deflection(input, @skater.brake())
  } else {
    @note_deflection(input, @skater.glide(@fabric_under(), @steering(input)))
  }
}

// A step is its undos, and then a tick.
pub spec fn Run.stepped(self, input: Input) -> Run? {
  @undone(input.undos).ticked(Input { ..input, undos: 0 })
}

// Only claims call this. To them it's none if the tick panics.
fn Run.ticked(self, input: Input) -> Run? {
  var next = self
  next.tick(input)
  next
}

// The run after this many presses of Undo.
pub spec fn Run.undone(self, presses: Int) -> Run {
  if presses <= 0 or @shoves == 0 or @skid is not none or @is_finished() { return self }
  left = max(@shoves - presses, 0)
  Run { ..self, coat: @earlier[left], shoves: left, earlier: @earlier[..left].list() }
}

// Undo gives just the coat that was there before a shove, chalk and all, and leaves the shoves
// before that one to be taken back in their turn.
pub proof fn undo_gives_the_coat_before(before: Run, input: Input) {
  require input.undos == 0
  claim if before.stepped(input) is some(after) and not after.is_finished() {
    back = after.undone(after.shoves - before.shoves)
    identical(back.coat, before.coat) and back.earlier == before.earlier
  }
}

// What comes of giving a new run these inputs, one a tick.
pub spec fn replayed(coat: Coat, inputs: [Input]) -> Run? {
  claim if result is some(run) { run.coat.wanted == coat.wanted }

  last = inputs.last() else return Run(coat)
  (try replayed(coat, inputs[..inputs.size - 1])).stepped(last)
}

spec fn Run.shoving(self) -> Shift? {
  if @skid is some(dug) and dug.bites { dug.shift } else { none }
}

spec fn glided(before: Skater, fabric: Fabric, steering: Vector?) -> Skater {
  var after = before
  after.glide(fabric, steering)
  after
}

spec fn Run.is_deflected_now(self, input: Input) -> Bool {
  var skater = @skater
  direction = @steering(input) else return false
  if input.is_braking {
    met = skater.brake()
    return met is some(bounce) and bounce.deflects_from(direction)
  }

  met = skater.glide(@fabric_under(), direction)
  met is some(bounce) and bounce.deflects_from(direction)
}

fn Run.note_deflection(edit self, input: Input, met: Bounce?) {
  is_new =
    met is some(bounce) and @steering(input) is some(direction) and bounce.deflects_from(direction)
  @deflected = if is_new or @holds_deflected(input) { input.heading } else { none }
}

fn Run.holds_deflected(self, input: Input) -> Bool {
  @deflected is not none and input.heading == @deflected
}

fn Run.turns_sharply(self, input: Input) -> Bool {
  @steering(input) is some(direction) and is_sharp_turn(@skater.velocity, direction)
}

fn Run.steering(self, input: Input) -> Vector? { @rink.direction(try input.heading) }

fn Run.skid_from_here(self) -> Skid? {
  if @skater.speed() < stirring_speed { return none }
  (spot, color) = try @diamond_under()
  Skid {
    shift: Shift.through(spot, skid_way(@skater.velocity)),
    bites: @skater.speed() >= biting_speed,
    fabric: color.fabric,
    start: @skater.position,
    velocity: @skater.velocity,
  }
}

// A slow button can turn as it likes.
fn Run.digs_in(self, dug: Skid, input: Input) -> Bool {
  if input.is_braking { return true }
  if input.is_excused and @holds_deflected(input) { return false }
  dug.bites and @turns_sharply(input)
}

// The button rides on its diamond while the strip slides.
fn Run.ride(edit self, dug: Skid, input: Input) {
  proved require @coat.wanted.has_strip(dug.shift.strip) and not @is_finished()

  if dug.age + 1 < skid_ticks {
    @skid = Skid { ..dug, age: dug.age + 1 }
    @skater.position = @button_at(0.0)
    return
  }

  @skid = none
  if dug.bites {
    @earlier.push(@coat)
    @coat.shove(dug.shift)
    @shoves += 1
    position = rink.kept_inside(dug.start + @rink.stride(dug.shift.way()))
    @skater = Skater { position, velocity: @exit_velocity(dug, input) }
  } else {
    @skater = Skater { position: dug.start }
  }
}

// On silk, an edge that's kept in skids on into another diamond. A sharp turn springs away.
fn Run.exit_velocity(self, dug: Skid, input: Input) -> Vector {
  if input.is_braking {
    if dug.speed_left() < biting_speed { return Vector {} }
    return @rink.stride(dug.shift.way()).with_length(dug.speed_left())
  }

  direction = @steering(input) else return Vector {}
  if not is_sharp_turn(dug.velocity, direction) { return Vector {} }
  direction * (dug.velocity.length() * turn_carry)
}
