// How a coat may slip. The rule comes first, and then its three uses: rolling dice for a new start,
// checking a list of slips, and searching for the slips behind a start.
import random { Rng }
import ./cloth { Color }
import ./coat { Coat }
import ./designs { Design }
import ./pattern { Pattern, places_in }
import ./shift { Shift, Slant, Spot, Strip }

// A shorter strip is too easy to overlook.
const shortest_slipped_strip = 4

// The slips along this slant that could follow those that have been made.
pub fn next_slips(coat: Coat, slant: Slant, made: [Shift]) -> List<Shift> {
  claim every slip in result { coat.wanted.has_strip(slip.strip) }
  claim every slip in result { is_slip(coat.wanted, coat.worn, made, slip) }

  worsening_shifts(coat, slant).filter(shift => made.all(slip => slip.strip != shift.strip))
}

// Each slip moves a different strip of four or more diamonds, and leaves more astray.
spec fn is_slip(pattern: Pattern, worn: Pattern, made: [Shift], slip: Shift) -> Bool {
  made.all(earlier => earlier.strip != slip.strip)
    and places_in(worn.spots, slip.strip).size >= 4
    and worn.shifted(slip).count_differences(pattern) > worn.count_differences(pattern)
}

pub spec fn after_slips(pattern: Pattern, slips: [Shift]) -> Pattern? {
  last = slips.last() else return pattern
  made = slips[..slips.size - 1]
  worn = try after_slips(pattern, made)
  if is_slip(pattern, worn, made, last) { worn.shifted(last) } else { none }
}

// The shifts of long strips that would leave more diamonds astray than there are now.
fn worsening_shifts(coat: Coat, slant: Slant) -> List<Shift> {
  claim every shift in result { coat.wanted.has_strip(shift.strip) }
  claim every shift in result { coat.worn.shifted(shift) != coat.wanted }
  claim every shift in result { is_slip(coat.wanted, coat.worn, [], shift) }

  var shifts = List<Shift>()
  for strip in long_strips(coat.worn.spots, slant) {
    shifts.push(Shift { strip, is_downward: true })
    shifts.push(Shift { strip, is_downward: false })
  }

  shifts.filter(shift => {
    coat.worn.shifted(shift).count_differences(coat.wanted) > coat.astray_count()
  })
}

fn long_strips(spots: [Spot], slant: Slant) -> List<Strip> {
  claim every strip in result { spots.any(spot => strip.has(spot)) }
  claim every strip in result { places_in(spots, strip).size >= 4 }

  var strips = List<Strip>()
  for strip in Set.of(spots.map(spot => Strip.through(spot, slant))) {
    if places_in(spots, strip).size >= shortest_slipped_strip { strips.push(strip) }
  }

  strips
}

// A design's start, by dice that its seed decides. People's ghosts rely on how they fall.
pub fn roll_design_slips(design: Design, seed: Int) -> Coat {
  claim result.wanted == design.pattern()
  claim not result.is_mended()
  claim result.way_home.size <= design.slips

  var coat = Coat(design.pattern())
  var rng = random.new(seed)
  var made = List<Shift>()
  for count in 0..design.slips {
    invariant count == 0 or not coat.is_mended()
    invariant coat.way_home.size <= count

    // The slants take turns, so that the strips cross and their order matters.
    choices = next_slips(coat, Slant.all[(seed + count) % 2], made)
    slip = rng.choice(choices) else panic("every design has a strip left to slip")
    coat.shove(slip)
    made.push(slip)
  }

  coat
}

// Slips a coat at random until it has `most` slips, or none is left to make, and gives its colors
// and the number of slips. If that comes to `shunned`, it goes back and chooses again.
pub fn roll_draft_slips(
  coat: Coat,
  made: [Shift],
  most: Int,
  shunned: [Color],
  edit rng: Rng,
) -> (List<Color>, Int)? {
  claim if result is some((start, count)) { start != shunned and count <= max(most, made.size) }

  var choices = if made.size < most { in_turn(coat, made) } else { [] }
  if choices.is_empty() {
    return if coat.worn.colors == shunned { none } else { (copy coat.worn.colors, made.size) }
  }

  rng.shuffle(edit choices)
  for slip in choices {
    var next = coat
    next.shove(slip)
    if roll_draft_slips(next, made.list() + [slip], most, shunned, edit rng) is some(found) {
      return found
    }
  }

  none
}

// The slants take turns while they can, so that the strips cross and their order matters.
fn in_turn(coat: Coat, made: [Shift]) -> List<Shift> {
  claim every slip in result { coat.wanted.has_strip(slip.strip) }

  slips = Slant.all.flat_map(slant => next_slips(coat, slant, made))
  crossing = slips.filter(slip => slip.strip.slant != made.last()?.strip.slant)
  if crossing.is_empty() { slips } else { crossing }
}

// The coat that these slips make of a pattern, or none if any of them isn't allowed.
pub fn check_slips(pattern: Pattern, slips: [Shift]) -> Coat? {
  claim if result is some(coat) {
    coat.wanted == pattern
      and after_slips(pattern, slips) == coat.worn
      and coat.way_home.size <= slips.size
      and (slips.is_empty() or not coat.is_mended())
  }

  var coat = Coat(pattern)
  for at, slip in slips {
    invariant coat.wanted == pattern and after_slips(pattern, slips[..at]) == coat.worn
    invariant coat.way_home.size <= at and (at == 0 or not coat.is_mended())

    if not next_slips(coat, slip.strip.slant, slips[..at]).has(slip) { return none }
    coat.shove(slip)
  }

  coat
}

// This many slips that lead from a pattern to a start, if there are any. Where several lists would
// do, it's always the same one. The chalk and the Tailor follow it, so that mustn't change.
pub fn search_for_slips(pattern: Pattern, start: Pattern, count: Int) -> List<Shift>? {
  strips = Slant.all.flat_map(slant => long_strips(pattern.spots, slant))
  search_among(strips, pattern, start, count, none)
}

// Tries each strip as the last to have slipped. `later` is the one that slipped after that.
fn search_among(
  strips: [Strip],
  pattern: Pattern,
  worn: Pattern,
  count: Int,
  later: Strip?,
) -> List<Shift>? {
  astray = worn.count_differences(pattern)
  if count == 0 {
    return if astray == 0 { List<Shift>() } else { none }
  }

  if astray < count or not might_reach(strips, count, pattern, worn) { return none }
  for strip in strips {
    // Strips that run side by side can slip in either order, so only one order is tried.
    if later is some(next) and next.slant == strip.slant and next.number < strip.number { continue }
    for is_downward in [false, true] {
      slip = Shift { strip, is_downward }
      before = worn.shifted(slip.reversed())
      if before.count_differences(pattern) >= astray { continue }
      others = strips.filter(other => other != strip)
      if search_among(others, pattern, before, count - 1, strip) is some(earlier) {
        return earlier + [slip]
      }
    }
  }

  none
}

// False if no `count` of these strips run through every diamond that's astray. This only saves
// time: diamonds that share none of the strips need one each.
fn might_reach(strips: [Strip], count: Int, pattern: Pattern, worn: Pattern) -> Bool {
  var taken = List<Strip>(), needed = 0
  for choices in 0..=2 {
    for index, spot in worn.spots {
      if worn.colors[index] == pattern.colors[index] { continue }
      through =
        Slant.all.map(slant => Strip.through(spot, slant)).filter(strip => strips.has(strip))
      if through.size != choices or through.any(strip => taken.has(strip)) { continue }
      if choices == 0 { return false }
      taken.extend(through)
      needed += 1
    }
  }

  needed <= count
}
