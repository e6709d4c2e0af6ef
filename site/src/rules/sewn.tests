import random
import ./course { Course }
import ./shift { Shift, Slant, Way }

pub fn random_pattern(cut: Cut, color_count: Int, edit rng: random.Rng) -> Pattern {
  colors = rng.sample(Color.all, color_count)
  patterned(List.filled_by(cut.diamonds, _ => colors[rng.below(color_count)]))
    else panic("it's the size of a cut")
}

fn every_shift(pattern: Pattern) -> Set<Shift> {
  Set.of(pattern.spots.flat_map(spot => Way.all.map(way => Shift.through(spot, way))))
}

// A slow model, from the ticket's words. It notes every start that `count` more shifts lead to, and
// whether each shift on some way there moved a different strip of four or more, and left more
// astray.
fn note_starts(
  pattern: Pattern,
  worn: Pattern,
  made: [Shift],
  is_fair: Bool,
  count: Int,
  edit starts: Map<List<Color>, Bool>,
) {
  if count == 0 {
    starts[worn.colors] = is_fair or starts.get(worn.colors) == true
    return
  }

  for shift in every_shift(pattern) {
    next = worn.shifted(shift)
    is_slip = pattern.spots.count(spot => shift.strip.has(spot)) >= 4
      and not made.any(slip => slip.strip == shift.strip)
      and next.count_differences(pattern) > worn.count_differences(pattern)
    note_starts(pattern, next, made.list() + [shift], is_fair and is_slip, count - 1, edit starts)
  }
}

test "a start is accepted just when a slow model can slip its pattern into it" {
  set_time_limit(120s)
  (cut, par) = each((Cut.small, 1), (Cut.small, 2), (Cut.small, 3), (Cut.medium, 2), (Cut.large, 2))
  color_count = each(2, 3, 6)
  var rng = random.new(color_count), starts = Map<List<Color>, Bool>()
  pattern = random_pattern(cut, color_count, edit rng)
  note_starts(pattern, pattern, [], true, par, edit starts)
  expect starts.any((_, is_fair) => is_fair) and starts.any((_, is_fair) => not is_fair)
  for start, is_fair in starts {
    expect (Sewn.of(pattern.colors, start, par) is not none) == is_fair
  }
}

test "any slips at all are found again, even if the slants don't take turns" (seed: u32, cut: Cut) {
  var rng = random.new(seed), made = List<Shift>()
  var coat = Coat(random_pattern(cut, 2 + rng.below(5), edit rng))
  for _ in 0..8 {
    slip = rng.choice(next_slips(coat, Slant.all[rng.below(2)], made)) else continue
    coat.shove(slip)
    made.push(slip)
    expect Sewn.of(coat.wanted.colors, coat.worn.colors, made.size)?.coat.worn == coat.worn
  }
}

test "the starts of the wardrobe's own coats could all have been sewn" {
  design = each(Design.all)
  coat = Course.wardrobe(design).slipped_coat()
  expect Sewn.of(coat.wanted.colors, coat.worn.colors, design.slips) is not none
}

test "a start that's mended, has other diamonds, or is of another size or par is refused" {
  coat = Course.wardrobe(:understudy).slipped_coat()
  (pattern, start) = (coat.wanted.colors, coat.worn.colors)
  expect Sewn.of(pattern, pattern, 1) is none and Sewn.of(pattern, start, 8) is none
  expect Sewn.of(pattern, start[..16].list() + [:sky], 1) is none
  expect Sewn.of(pattern, start[..16], 1) is none and Sewn.of(pattern[..16], start[..16], 1) is none
  expect Sewn.of([], [], 1) is none
}

test "each cut has as many diamonds as it says" {
  cut = each(Cut.all)
  expect cut.model.pattern().spots.size == cut.diamonds
}
