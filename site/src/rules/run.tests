import ./course { Course }
import ./designs { Design }
import ./input { Heading }
import ./shift { Way }

const brake = Input { is_braking: true }
const steer_down_left = Input { heading: 6 }
const steer_up_left = Input { heading: 10 }

// The coat below has silk at the first of these, and velvet at the second.
const silk = Spot { column: 1, row: 2 }
const velvet = Spot { column: 6, row: 1 }

fn pierrot() -> Coat {
  var coat = Coat(Design.pierrot.pattern())
  coat.shove(Shift.through(Spot { column: 8, row: 1 }, :down_left))
  coat
}

fn passing(spot: Spot, way: Way, speed: F64) -> Run {
  panel = Rink.for_pattern(pierrot().wanted)
  velocity = panel.stride(way).with_length(speed)
  Run.with_skater(pierrot(), Skater { position: panel.center(spot), velocity })
}

fn hold(edit run: Run, input: Input, ticks: Int) {
  for _ in 0..ticks { run.step(input) }
}

test "a tap of the brake shoves the strip that the button is traveling along" {
  way = each(Way.all)
  var run = passing(silk, way, 390.0)
  expect run.aim() == Shift.through(silk, way)
  run.step(brake)
  hold(edit run, Input {}, 100)
  expect run.coat.worn == pierrot().worn.shifted(Shift.through(silk, way))
  expect run.shoves == 1 and run.skater.speed() == 0.0
}

test "the button rides along with its diamond" {
  var run = passing(silk, :down_right, 200.0)
  hold(edit run, brake, 100)
  expect run.skater.position == run.rink.center(Spot { column: 2, row: 3 })
}

test "a held brake skids on over silk while its speed lasts, but not over velvet" {
  (spot, speed, diamonds) = each((silk, 390.0, 3), (silk, 270.0, 2), (velvet, 390.0, 1))
  var run = passing(spot, :down_right, speed)
  hold(edit run, brake, 200)
  expect run.shoves == diamonds
}

// The share of its speed that a button keeps through a tick of coasting from this point.
fn speed_kept(coat: Coat, position: Vector) -> F64 {
  var run = Run.with_skater(coat, Skater { position, velocity: Vector { x: 100.0 } })
  run.step(Input {})
  run.skater.speed() / 100.0
}

const kept_on_silk = 0.994
const kept_on_velvet = 0.977

test "every pale diamond of every coat glides as silk, and every deep one as velvet" {
  coat = Course.wardrobe(each(Design.all)).slipped_coat()
  for index, spot in coat.worn.spots {
    is_pale = coat.worn.colors[index] is :gold | :pearl | :sky
    kept = speed_kept(coat, Run(coat).rink.center(spot))
    expect kept.is_near(if is_pale { kept_on_silk } else { kept_on_velvet }, 1e-9)
  }
}

test "a repair changes the course" {
  var coat = Course.wardrobe(:understudy).slipped_coat()
  top = Spot { column: 3, row: 0 }
  position = Run(coat).rink.center(top)
  expect speed_kept(coat, position).is_near(kept_on_velvet, 1e-9)

  // That brings a gold diamond round to the top, and a second shove keeps the run from being over.
  coat.shove(Shift.through(top, :down_right))
  coat.shove(Shift.through(Spot { column: 0, row: 1 }, :down_right))
  expect speed_kept(coat, position).is_near(kept_on_silk, 1e-9)
}

test "the lining glides as velvet, even beside silk" {
  expect speed_kept(pierrot(), Vector { x: 5.0, y: 200.0 }).is_near(kept_on_velvet, 1e-9)
}

test "a slow brake stirs the strip, which settles back" {
  var run = passing(silk, :down_right, 140.0)
  expect run.aim() is none
  hold(edit run, brake, 15)
  expect run.skid is some(dug) and 0.1 < dug.offset() < 0.2
  hold(edit run, brake, 30)
  expect run.skid is none and run.coat == pierrot() and run.shoves == 0
}

test "a sharp turn shoves the way that the button was going, and springs away" {
  var run = passing(silk, :down_right, 300.0)
  hold(edit run, steer_up_left, 1 + skid_ticks)
  expect run.coat.worn == pierrot().worn.shifted(Shift.through(silk, :down_right))
  expect run.aim() is some(next) and next.way() == :up_left
}

test "steering 119 degrees from the button's path moves nothing, and 121 shoves" {
  (degrees, shoves) = each((119.0, 0), (121.0, 1), (-119.0, 0), (-121.0, 1))
  angle = F64(degrees).to_radians()
  position = Run(pierrot()).rink.center(silk)
  velocity = Vector { x: angle.cos(), y: angle.sin() } * 300.0
  var run = Run.with_skater(pierrot(), Skater { position, velocity })
  run.step(Input { heading: 0 })
  hold(edit run, Input {}, skid_ticks)
  expect run.shoves == shoves
}

test "a gentle turn and a slow one both leave the cloth alone" {
  (speed, input) = each((390.0, steer_down_left), (140.0, steer_up_left))
  var run = passing(velvet, :down_right, speed)
  hold(edit run, input, 100)
  expect run.shoves == 0
}

test "braking on the lining stops the button, and moves nothing" {
  skater = Skater { position: Vector { x: 5.0, y: 5.0 }, velocity: Vector { x: 300.0 } }
  var run = Run.with_skater(pierrot(), skater)
  hold(edit run, brake, 100)
  expect run.shoves == 0 and run.skater.speed() < 1.0
}

test "steering straight into the piping is never taken for a sharp turn" {
  heading = Heading.of(each(0..16))
  var run = Run.with_skater(pierrot(), passing(each(silk, velvet), :up_left, 0.0).skater)
  hold(edit run, Input { heading }, 600)
  expect run.shoves == 0
}

// The button has just glanced off the piping onto a diamond's tip, with left held.
fn glancing() -> Run {
  var run = Run(Course.wardrobe(:finale).slipped_coat())
  hold(edit run, Input { heading: 2 }, 44)
  hold(edit run, steer_down_left, 164)
  hold(edit run, Input { heading: 8 }, 26)
  expect run.shoves == 0 and run.skid is none and run.skater.position.x < 1.0
  run
}

test "a glancing bounce still shoves on a tape that doesn't excuse it" {
  var run = glancing()
  run.step(Input { heading: 8 })
  expect run.skid?.bites == true
}

test "a player's button glides on from it, and is still steered" {
  var run = glancing(), expected = glancing().skater
  expected.glide(run.fabric_under(), Vector { x: -1.0 })
  run.step(run.excusing(Input { heading: 8 }))
  expect run.skid is none and run.skater == expected
}

test "a brake or a sharp change of heading shoves, even straight after a bounce" {
  var run = glancing()
  aim = run.aim() else panic("it's fast enough, and on a diamond")
  input = each(brake, Input { ..brake, heading: 8 }, Input { heading: 9 }, Input { heading: 12 })
  run.step(run.excusing(input))
  expect run.skid is some(dug) and dug.bites and dug.shift == aim
}

test "a turn that the cloth's grip tightens after a bounce is excused too" {
  var run = Run(Course.wardrobe(:innamorata).slipped_coat())
  for (heading, ticks) in [(6, 24), (7, 131), (13, 41), (15, 151)] {
    hold(edit run, Input { heading: Heading.of(heading) }, ticks)
  }

  input = Input { heading: 11 }
  while run.deflected is none and run.skid is none { run.step(input) }
  expect run.skid is none and not run.turns_sharply(input)
  var unexcused = copy run
  hold(edit unexcused, input, 60)
  expect unexcused.shoves == run.shoves + 1
  for _ in 0..60 {
    run.step(run.excusing(input))
    expect run.skid is none
  }
}

// The button is on the lining, and meets the piping on its next tick as it goes down and left.
fn about_to_bounce() -> Run {
  skater = Skater {
    position: Vector { x: 0.5, y: 200.0 },
    velocity: Vector { x: -200.0, y: 300.0 },
  }

  Run.with_skater(pierrot(), skater)
}

test "a bounce deflects a heading unless that was sharp already, or it turns the button that way" {
  // These are left, left and up, up, and right and down.
  (heading, is_deflected) = each((8, true), (10, true), (12, false), (2, false))
  var run = about_to_bounce()
  run.step(Input { heading: Heading.of(heading), is_braking: each(false, true) })
  expect run.skater.velocity.x > 0.0
  expect run.deflected == if is_deflected { Heading.of(heading) } else { none }
}

test "a heading that's let go or changed is judged afresh, but a brake on the lining keeps it" {
  left = Input { heading: 8 }
  (between, is_kept) = each(
    (left, true),
    (Input { ..left, is_braking: true }, true),
    (Input {}, false),
    (Input { heading: 7 }, false),
  )

  var run = about_to_bounce()
  for input in [left, between, left] { run.step(input) }
  expect run.skid is none and (run.deflected is not none) == is_kept
}

test "no mark on a tape excuses a turn that no bounce made sharp" {
  var run = passing(silk, :down_right, 300.0)
  run.step(Input { ..steer_up_left, is_excused: true })
  expect run.skid?.bites == true
}

test "the clock stops when the coat is mended" {
  var run = passing(Spot { column: 6, row: 3 }, :up_right, 200.0)
  hold(edit run, brake, 500)
  expect run.is_finished() and run.ticks == 1 + skid_ticks
}

test "however it's steered, the button stays on the coat" (holds: List<(Input, u8)>) {
  var run = Run(Course.wardrobe(:innamorata).slipped_coat())
  for (input, ticks) in holds {
    hold(edit run, input, ticks)
    expect run.skater.position == rink.kept_inside(run.skater.position)
    expect run.skater.speed() <= 400.001
  }
}

test "each diamond of a long skid takes one undo, and there's none beyond the start" {
  var run = passing(silk, :down_right, 390.0), expected = List<Coat>(), coat = pierrot()
  hold(edit run, brake, 200)
  for _ in 0..3 {
    expected.push(coat)
    coat.shove(Shift.through(silk, :down_right))
  }

  expect run.coat == coat
  for shoves in [2, 1, 0, 0] {
    run.undo()
    expect run.coat == expected[shoves] and run.shoves == shoves and run.ticks == 200
  }
}

test "an undo leaves a button that's under way as it is" {
  var run = passing(silk, :down_right, 300.0)
  hold(edit run, steer_up_left, 5 + skid_ticks)
  skater = copy run.skater
  run.undo()
  expect run.coat == pierrot() and run.skater == skater and skater.speed() > 200.0
}

test "a brake that was too slow isn't a shove to take back, and its stirring has to settle first" {
  var run = passing(silk, :down_right, 200.0)
  hold(edit run, brake, 1 + skid_ticks)
  hold(edit run, steer_down_left, 15)
  hold(edit run, brake, 10)
  expect run.skid?.bites == false and run.shoves == 1 and not run.can_undo()
  hold(edit run, Input {}, skid_ticks)
  run.undo()
  expect run.coat == pierrot() and run.shoves == 0
}

test "nothing is undone while a strip slides, or once the coat is mended" {
  var run =
    each(passing(silk, :down_right, 390.0), passing(Spot { column: 6, row: 3 }, :up_right, 200.0))

  hold(edit run, brake, 10 + skid_ticks)
  before = copy run
  run.undo()
  expect run == before and run.shoves == 1 and (run.is_finished() or run.skid is not none)
}

test "an undo brings back the chalk's mark, where shoving the strip back wouldn't" {
  // These strips lie side by side, and the player mends the second on the way home first.
  var coat = Coat(Design.finale.pattern())
  spot = Spot { column: 3, row: 4 }
  coat.shove(Shift.through(spot, :up_left))
  coat.shove(Shift.through(Spot { column: 5, row: 4 }, :up_left))
  panel = Rink.for_pattern(coat.wanted)
  velocity = panel.stride(:down_right).with_length(200.0)
  var run = Run.with_skater(coat, Skater { position: panel.center(spot), velocity })
  hold(edit run, brake, 100)

  var shoved_back = copy run.coat
  shoved_back.shove(Shift.through(spot, :up_left))
  run.undo()
  expect shoved_back.worn == coat.worn and shoved_back.way_home[0] != coat.way_home[0]
  expect run.coat == coat and run.hint() == coat.way_home[0]
}
