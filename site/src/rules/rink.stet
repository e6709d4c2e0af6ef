// The square panel of the coat that the button skates on, and where each diamond is in it. Between
// the outermost diamonds and the piping there's plain lining.
import ./input { Heading, compass_point, heading_toward }
import ./pattern { Pattern, places_in }
import ./shift { Shift, Spot, Way }
import ./vector { Vector }

pub const side = 600.0

// A coat with more diamonds has smaller ones.
pub data Rink { half_width: F64, half_height: F64 }

pub fn Rink.for_pattern(pattern: Pattern) -> Rink {
  last_column = pattern.spots.map(spot => spot.column).max() else 0
  last_row = pattern.spots.map(spot => spot.row).max() else 0
  Rink { half_width: side / (F64(last_column) + 2.0), half_height: side / (F64(last_row) + 2.0) }
}

pub fn Rink.center(self, spot: Spot) -> Vector {
  Vector { x: (F64(spot.column) + 1.0) * @half_width, y: (F64(spot.row) + 1.0) * @half_height }
}

// The spot whose diamond would cover this point. A pattern has no diamond there if it's lining.
pub fn Rink.spot_under(self, point: Vector) -> Spot? {
  (across, down) = (point.x / @half_width - 1.0, point.y / @half_height - 1.0)

  // Along both diagonals, the diamonds' middles are at the odd numbers.
  (rising, falling) = (nearest_odd(across + down), nearest_odd(across - down))
  Spot { column: try u8.of((rising + falling) / 2), row: try u8.of((rising - falling) / 2) }
}

// From the middle of one diamond to the middle of the next.
pub fn Rink.stride(self, way: Way) -> Vector {
  Vector { x: F64(way.across) * @half_width, y: F64(way.down) * @half_height }
}

// The compass is stretched as the diamonds are, so a diagonal heading runs exactly along a strip.
pub fn Rink.direction(self, heading: Heading) -> Vector {
  point = compass_point(heading)
  Vector { x: point.x * @half_width, y: point.y * @half_height }.with_length(1.0)
}

// The heading whose direction is nearest to a push, or none if there's no push.
pub fn Rink.heading_along(self, push: Vector) -> Heading? {
  heading_toward(Vector { x: push.x / @half_width, y: push.y / @half_height })
}

// The middles of a strip's two end diamonds, in the order that the shift passes them.
pub fn Rink.ends(self, pattern: Pattern, shift: Shift) -> (Vector, Vector) {
  places = places_in(pattern.spots, shift.strip)
  top = @center(pattern.spots[places[0]])
  bottom = @center(pattern.spots[places[places.size - 1]])
  if shift.is_downward { (top, bottom) } else { (bottom, top) }
}

pub fn kept_inside(point: Vector) -> Vector {
  Vector { x: point.x.clamp(0.0, side), y: point.y.clamp(0.0, side) }
}

fn nearest_odd(number: F64) -> Int { 2 * (number / 2.0).floor().to_int_clamped(-999, 999) + 1 }
