import ./designs { Design }

const small = Rink.for_pattern(Design.understudy.pattern())

test "the smallest coat's diamonds are 150 wide and 200 tall" {
  expect small.center(Spot { column: 1, row: 0 }) == Vector { x: 150.0, y: 100.0 }
  expect small.center(Spot { column: 6, row: 3 }) == Vector { x: 525.0, y: 400.0 }
}

test "a diamond covers the points out to its four tips" {
  pattern = each(Design.all).pattern()
  panel = Rink.for_pattern(pattern)
  (wide, tall) = (Vector { x: panel.half_width }, Vector { y: panel.half_height })
  for spot in pattern.spots {
    for tip in [wide, wide * -1.0, tall, tall * -1.0] {
      expect panel.spot_under(panel.center(spot) + tip * 0.98) == spot
      expect panel.spot_under(panel.center(spot) + tip * 1.02) != spot
    }
  }
}

test "a diagonal heading runs along a strip" {
  way = each(Way.all)
  heading = heading_toward(Vector { x: F64(way.across), y: F64(way.down) }) else panic("a push")
  expect (small.direction(heading) - small.stride(way).with_length(1.0)).length() < 1e-9
}

test "any point is on the one diamond whose outline is round it, or else on the lining" (
  design: Design,
  x: u16,
  y: u16,
) {
  pattern = design.pattern()
  panel = Rink.for_pattern(pattern)
  point = Vector { x: F64(x % 6001), y: F64(y % 6001) } * 0.1
  for spot in pattern.spots {
    away = point - panel.center(spot)
    reach = away.x.abs() / panel.half_width + away.y.abs() / panel.half_height

    // A point that's on a seam may go to either side.
    if not reach.is_near(1.0, 1e-9) { expect (panel.spot_under(point) == spot) == (reach < 1.0) }
  }
}
