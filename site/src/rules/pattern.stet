// An arrangement of colored diamonds, and what a shift does to it.
import ./cloth { Color }
import ./shift { Shift, Spot, Strip }

// The spots are in reading order, and each has the color at the same index.
pub type Pattern { pub readonly spots: List<Spot>, pub readonly colors: List<Color> }
  claim @spots.size == @colors.size
  claim is_in_reading_order(@spots)

// Reads a drawing in which each color's letter stands at its diamond's spot.
pub fn Pattern.drawn(drawing: Str) -> Pattern {
  var spots = List<Spot>(), colors = List<Color>()
  for row, line in drawing.lines() {
    for column, letter in line.bytes {
      if letter == ' ' { continue }
      spots.push(Spot { column: u8(column), row: u8(row) })
      colors.push(Color.all.first_where(color => color.letter == letter) else panic("not a color"))
    }
  }

  Pattern { spots, colors }
}

pub fn Pattern.recolored(self, colors: [Color]) -> Pattern {
  require colors.size == @spots.size

  Pattern { spots: copy @spots, colors: colors.list() }
}

pub fn Pattern.count_differences(self, other: Pattern) -> Int {
  claim result
    == range_list(0, @colors.size).count(index => other.colors.get(index) != @colors[index])

  var count = 0
  for index, color in @colors {
    if other.colors.get(index) != color { count += 1 }
  }

  count
}

pub fn Pattern.has_strip(self, strip: Strip) -> Bool { @spots.any(spot => strip.has(spot)) }

// The indexes of the diamonds in a strip, from the top of the coat down.
pub fn places_in(spots: [Spot], strip: Strip) -> List<Int> {
  claim result == range_list(0, spots.size).filter(index => strip.has(spots[index]))
  claim is_strip(result, spots.size)

  var places = List<Int>()
  for index, spot in spots {
    if strip.has(spot) { places.push(index) }
  }

  places
}

// The pattern after a shift.
pub fn Pattern.shifted(self, shift: Shift) -> Pattern {
  spec places = places_in(@spots, shift.strip)
  claim result.spots == @spots
  claim is_permutation(result.colors, @colors)
  claim if shift.is_downward {
    is_slid_down(@colors, result.colors, places)
  } else {
    is_slid_down(result.colors, @colors, places)
  }

  strip = places_in(@spots, shift.strip)
  colors = if shift.is_downward { slid_down(@colors, strip) } else { slid_up(@colors, strip) }
  Pattern { spots: copy @spots, colors }
}

pub proof fn reversing_undoes(pattern: Pattern, shift: Shift) {
  claim pattern.shifted(shift).shifted(shift.reversed()) == pattern
}

// So the next place in a strip is always further down the coat, and a shift slides the way it says.
pub proof fn strips_run_downward(pattern: Pattern, strip: Strip) {
  spec places = places_in(pattern.spots, strip)
  claim every at in 1..places.size {
    pattern.spots[places[at - 1]].row < pattern.spots[places[at]].row
  }
}

spec fn is_in_reading_order(spots: [Spot]) -> Bool {
  every later, spot in spots {
    every earlier in 0..later {
      (spots[earlier].row, spots[earlier].column) < (spot.row, spot.column)
    }
  }
}

spec fn is_strip(strip: [Int], size: Int) -> Bool {
  every later, index in strip {
    0 <= index < size and every earlier in 0..later { strip[earlier] < index }
  }
}

// Each diamond of the strip has taken the next place down it, the last has wrapped round to the
// first place, and nothing else has moved.
spec fn is_slid_down(before: [Color], after: [Color], strip: [Int]) -> Bool {
  before.size == after.size
    and every at in 1..strip.size { after[strip[at]] == before[strip[at - 1]] }
    and (strip.size == 0 or after[strip[0]] == before[strip[strip.size - 1]])
    and every index in 0..before.size { strip.has(index) or after[index] == before[index] }
}

fn slid_down(colors: [Color], strip: [Int]) -> List<Color> {
  proved require is_strip(strip, colors.size)
  claim is_permutation(result, colors) and is_slid_down(colors, result, strip)

  var slid = colors.list()
  for at in 1..strip.size {
    // The first place holds the diamond that's on its way to the next one.
    invariant strip.size == 0 or slid[strip[0]] == colors[strip[at - 1]]

    slid.swap(strip[0], strip[at])
  }

  slid
}

fn slid_up(colors: [Color], strip: [Int]) -> List<Color> {
  proved require is_strip(strip, colors.size)
  claim is_permutation(result, colors) and is_slid_down(result, colors, strip)

  var slid = colors.list()
  for at in 1..strip.size { slid.swap(strip[at - 1], strip[at]) }

  slid
}
