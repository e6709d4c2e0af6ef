const rightward = Vector { x: 1.0 }

fn after(ticks: Int, fabric: Fabric, velocity: Vector, steering: Vector?) -> Skater {
  var skater = Skater { position: Vector { x: 0.0, y: 300.0 }, velocity }
  for _ in 0..ticks { skater.glide(fabric, steering) }
  skater
}

test "the button glides more than twice as far on silk" {
  on_silk = after(200, :silk, rightward * 300.0, none)
  on_velvet = after(200, :velvet, rightward * 300.0, none)
  expect on_silk.position.x > 2.0 * on_velvet.position.x > 200.0
}

test "velvet takes a corner more tightly" {
  down = Vector { y: 1.0 }
  on_silk = after(50, :silk, rightward * 200.0, down)
  on_velvet = after(50, :velvet, rightward * 200.0, down)
  expect on_silk.position.x > 2.0 * on_velvet.position.x
}

test "half a second's push is enough to bite on either fabric" {
  expect after(50, each(Fabric.all), Vector {}, rightward).speed() >= biting_speed
}

test "the piping turns the button back, too slowly to bite" {
  bounced = after(1, :silk, rightward * -top_speed, none)
  expect bounced.position.x == 0.0 and 0.0 < bounced.velocity.x < biting_speed
}

test "a right angle isn't a sharp turn, but three eighths of a circle is" {
  expect not is_sharp_turn(rightward * 300.0, Vector { y: 1.0 })
  expect is_sharp_turn(rightward * 300.0, Vector { x: -0.6, y: 0.8 })
}

fn facing(degrees: F64) -> Vector {
  Vector { x: degrees.to_radians().cos(), y: degrees.to_radians().sin() }
}

test "a turn is sharp just beyond 120 degrees, to either side, at any speed and bearing" {
  (speed, side) = (each(biting_speed, top_speed), each(1.0, -1.0))
  for bearing in 0..360 by 15 {
    travel = facing(F64(bearing)) * speed
    for turn in [0.0, 60.0, 110.0, 119.99, 120.01, 150.0, 180.0] {
      expect is_sharp_turn(travel, facing(F64(bearing) + side * turn)) == (turn > 120.0)
    }
  }
}

test "a level or upright skid pushes the strip that's clockwise from it" {
  expect skid_way(Vector { x: 1.0 }) == :down_right and skid_way(Vector { y: 1.0 }) == :down_left
  expect skid_way(Vector { x: -1.0 }) == :up_left and skid_way(Vector { y: -1.0 }) == :up_right
}
