import random
import ./course { Course }
import ./draft { Draft }
import ./shift { Slant, Way }
import ./slipping { next_slips }
import ./tailor { tailors_tape }

// Understudy's pattern, with its own start and with the mirror image of that, and a run on each.
pub const twin = Sewn.from_text("gggCCCCgggCCCCggg1gCgCCgCggCCCCgggg") else panic("it's fair")
pub const other_twin = Sewn.from_text("gggCCCCgggCCCCggg1gCgCgCCCgggCCCggg") else panic("it's fair")
pub const twin_tape = "c70Q1q30"
pub const other_twin_tape = "g70Q1q30"

pub fn random_pattern(cut: Cut, color_count: Int, edit rng: random.Rng) -> Pattern {
  colors = rng.sample(Color.all, color_count)
  patterned(List.filled_by(cut.diamonds, _ => colors[rng.below(color_count)]))
    else panic("it's the size of a cut")
}

pub fn random_sewn(cut: Cut, slips: Par, seed: u32) -> Sewn {
  var rng = random.new(seed)
  var draft = Draft(random_pattern(cut, 2 + rng.below(5), edit rng), slips)
  draft.paint(0, :gold)
  draft.paint(1, :forest)
  draft.slip(seed) catch _ { panic("it has two colors") }
  draft.sewn else panic("it has slipped")
}

fn every_shift(pattern: Pattern) -> Set<Shift> {
  Set.of(pattern.spots.flat_map(spot => Way.all.map(way => Shift.through(spot, way))))
}

// A slow model, from the ticket's words. It notes every start that `count` more shifts lead to, and
// whether each shift on some way there moved a different strip of four or more, and left more
// astray.
fn note_starts(
  pattern: Pattern,
  worn: Pattern,
  made: [Shift],
  is_fair: Bool,
  count: Int,
  edit starts: Map<List<Color>, Bool>,
) {
  if count == 0 {
    starts[worn.colors] = is_fair or starts.get(worn.colors) == true
    return
  }

  for shift in every_shift(pattern) {
    next = worn.shifted(shift)
    is_slip = pattern.spots.count(spot => shift.strip.has(spot)) >= 4
      and not made.any(slip => slip.strip == shift.strip)
      and next.count_differences(pattern) > worn.count_differences(pattern)
    note_starts(pattern, next, made.list() + [shift], is_fair and is_slip, count - 1, edit starts)
  }
}

test "a start is accepted just when a slow model can slip its pattern into it" {
  set_time_limit(120s)
  (cut, par) = each((Cut.small, 1), (Cut.small, 2), (Cut.small, 3), (Cut.medium, 2), (Cut.large, 2))
  color_count = each(2, 3, 6)
  var rng = random.new(color_count), starts = Map<List<Color>, Bool>()
  pattern = random_pattern(cut, color_count, edit rng)
  note_starts(pattern, pattern, [], true, par, edit starts)
  expect starts.any((_, is_fair) => is_fair) and starts.any((_, is_fair) => not is_fair)
  for start, is_fair in starts {
    expect (Sewn.of(pattern.colors, start, par) is not none) == is_fair
  }
}

test "any slips at all are found again, even if the slants don't take turns" (seed: u32, cut: Cut) {
  var rng = random.new(seed), made = List<Shift>()
  var coat = Coat(random_pattern(cut, 2 + rng.below(5), edit rng))
  for _ in 0..8 {
    slip = rng.choice(next_slips(coat, Slant.all[rng.below(2)], made)) else continue
    coat.shove(slip)
    made.push(slip)
    expect Sewn.of(coat.wanted.colors, coat.worn.colors, made.size)?.coat.worn == coat.worn
  }
}

test "the starts of the wardrobe's own coats could all have been sewn" {
  design = each(Design.all)
  coat = Course.wardrobe(design).slipped_coat()
  expect Sewn.of(coat.wanted.colors, coat.worn.colors, design.slips) is not none
}

test "a start that's mended, has other diamonds, or is of another size or par is refused" {
  coat = Course.wardrobe(:understudy).slipped_coat()
  (pattern, start) = (coat.wanted.colors, coat.worn.colors)
  expect Sewn.of(pattern, pattern, 1) is none and Sewn.of(pattern, start, 8) is none
  expect Sewn.of(pattern, start[..16].list() + [:sky], 1) is none
  expect Sewn.of(pattern, start[..16], 1) is none and Sewn.of(pattern[..16], start[..16], 1) is none
  expect Sewn.of([], [], 1) is none
}

// Understudy's strip alternates, so slipping it up or down comes to the same start.
test "two ways of slipping to one start make one coat, with one way home" {
  pattern = Design.understudy.pattern()
  var coats = List<Sewn?>()
  for way in [Way.down_right, Way.up_left] {
    start = pattern.shifted(Shift.through(pattern.spots[1], way))
    coats.push(Sewn.of(pattern.colors, start.colors, 1))
  }

  expect coats.all(coat => coat == twin)
}

test "a coat reads back from its text, and from no part of it" (seed: u32, cut: Cut, slips: Par) {
  sewn = random_sewn(cut, slips, seed)
  text = sewn.text()
  expect Sewn.from_text(text) == sewn
  for size in 0..text.size { expect Sewn.from_text(text[..size]) is none }
}

test "any text at all can be read as a coat without a panic" (text: Text, at: u8) {
  _ = Sewn.from_text(text)
  whole = twin.text()
  _ = Sewn.from_text("{whole[..at % 35]}{text}{whole[min(at % 35 + text.size, 35)..]}")
}

// A saved star for beating him would mean something else if these changed.
test "the Tailor's times on sewn coats are what they always were" {
  var times = List<Int>()
  for design in Design.all {
    coat = Course.wardrobe(design).slipped_coat()
    sewn = Sewn.of(coat.wanted.colors, coat.worn.colors, design.slips) else panic("it's fair")
    times.push(tailors_tape(sewn.coat)?.ticks() else 0)
  }

  expect times == [262, 591, 842, 1030, 1021, 1485, 1663, 2274]
}

test "each cut has as many diamonds as it says" {
  cut = each(Cut.all)
  expect cut.model.pattern().spots.size == cut.diamonds
}
