import ./designs { Design }
import ./sewn { random_pattern }
import ./tailor { tailors_tape }

fn slipped(edit draft: Draft, seed: u32) -> Sewn {
  draft.slip(seed) catch _ { panic("it has two colors") }
  draft.sewn else panic("it has slipped")
}

fn plain(cut: Cut, slips: Par) -> Draft {
  var draft = Draft(Design.finale.pattern(), slips)
  if cut == :large { draft.resize(:small) }
  draft.resize(cut)
  draft
}

test "a pattern of one color is refused" {
  var draft = plain(each(Cut.all), 3)
  expect draft.slip(0) fails OneColor {}
  expect draft.sewn is none
}

test "a single diamond of another color slips just once, and never twice running to one place" {
  set_time_limit(120s)
  cut = each(Cut.all)
  for index in 0..cut.diamonds {
    var draft = plain(cut, 3)
    draft.paint(index, :crimson)
    first = slipped(edit draft, 1)
    expect first.par == 1 and first.coat.astray_count() == 2

    // The dice fall as they did before, and the first start has been discarded.
    draft.ask_for(8)
    expect slipped(edit draft, 1).coat.worn != first.coat.worn
  }
}

test "each of the wardrobe's patterns slips as often as its own coat does" (seed: u32) {
  design = each(Design.all)
  var draft = Draft(design.pattern(), design.slips)
  expect slipped(edit draft, seed).par == design.slips
}

test "only a real change discards the start" {
  var draft = Draft(Design.understudy.pattern(), 2)
  sewn = slipped(edit draft, 0)
  draft.paint(0, :gold)
  draft.ask_for(2)
  draft.resize(:small)
  expect draft.sewn == sewn
  match each(0..3) {
    0 => draft.paint(0, :sky)
    1 => draft.ask_for(3)
    else => draft.resize(:medium)
  }

  expect draft.sewn is none
}

test "whatever is sewn slips anew each time, and the Tailor mends it in par" (
  seed: u32,
  cut: Cut,
  slips: Par,
) {
  set_time_limit(120s)
  var rng = random.new(seed)
  pattern = random_pattern(cut, 2 + rng.below(5), edit rng)
  if Set.of(pattern.colors).size == 1 { return }
  var draft = Draft(pattern, slips)
  (first, second) = (slipped(edit draft, seed), slipped(edit draft, seed))
  expect first.coat.worn != second.coat.worn and second.coat.wanted == pattern
  run = (tailors_tape(second.coat) else panic("the Tailor gave up")).played_on(second.coat)
  expect run.is_finished() and 1 <= run.shoves <= second.par <= slips
}

// The plainer a pattern is, the fewer ways it has to slip.
test "a small coat with two odd diamonds can always slip in two ways" {
  set_time_limit(120s)
  (slips, color) = (each(1, 2, 8), each(Color.crimson, Color.sky))
  for one in 0..17 {
    for other in 0..one {
      var draft = plain(:small, slips)
      draft.paint(one, :crimson)
      draft.paint(other, color)
      expect slipped(edit draft, 0) != slipped(edit draft, 0)
    }
  }
}
