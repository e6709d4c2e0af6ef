// Where diamonds lie, and the ways in which a strip of them can move.

// The middle of a diamond, counted in half diamonds from the top left. Each row is set half a
// diamond off from the last, so diamonds that share an edge differ by one in both numbers.
pub data Spot { column: u8, row: u8 }

// A falling strip runs like \ and a rising one like /. One of each crosses at every diamond.
pub type Slant = falling | rising

pub data Strip { slant: Slant, number: Int }

pub fn Strip.through(spot: Spot, slant: Slant) -> Strip {
  number = match slant {
    :falling => Int(spot.column) - spot.row
    :rising => Int(spot.column) + spot.row
  }

  Strip { slant, number }
}

pub fn Strip.has(self, spot: Spot) -> Bool { Strip.through(spot, @slant) == self }

pub table Way | slant: Slant | across: Int | down: Int | label: Str {
  down_right  | :falling     | 1           | 1         | "down and right"
  down_left   | :rising      | -1          | 1         | "down and left"
  up_left     | :falling     | -1          | -1        | "up and left"
  up_right    | :rising      | 1           | -1        | "up and right"
}

// One strip moving by one whole diamond.
pub data Shift { strip: Strip, is_downward: Bool }

// The shift that moves the diamond at `spot` this way.
pub fn Shift.through(spot: Spot, way: Way) -> Shift {
  claim result.way() == way

  // The diamonds slide down the coat just when the way points down it.
  claim result.is_downward == (way.down > 0)

  // It moves just the diamonds that lie on the line through the spot in that direction.
  claim every other: Spot {
    result.strip.has(other)
      == ((Int(other.column) - spot.column) * way.down == (Int(other.row) - spot.row) * way.across)
  }

  Shift { strip: Strip.through(spot, way.slant), is_downward: way.down > 0 }
}

pub fn Shift.way(self) -> Way {
  // The picture of a slide, and the chalk's arrows, go the way that the diamonds do.
  claim result.slant == @strip.slant and (result.down > 0) == @is_downward

  match @strip.slant {
    :falling => if @is_downward { :down_right } else { :up_left }
    :rising => if @is_downward { :down_left } else { :up_right }
  }
}

pub fn Shift.reversed(self) -> Shift { Shift { strip: @strip, is_downward: not @is_downward } }
