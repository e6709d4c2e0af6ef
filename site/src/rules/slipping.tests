import ./sewn { Cut, random_pattern }

// Tries every way in which the rest of the strips could slip, starting with this slant.
fn can_always_slip(coat: Coat, slipped: [Strip], slant: Slant, slips_left: Int) -> Bool {
  choices = worsening_shifts(coat, slant).filter(shift => not slipped.has(shift.strip))
  if choices.is_empty() { return false }
  if slips_left == 1 { return true }
  crossing: Slant = if slant == :falling { :rising } else { :falling }
  choices.all(shift => {
    var next = coat
    next.shove(shift)
    can_always_slip(next, slipped.list() + [shift.strip], crossing, slips_left - 1)
  })
}

test "no design runs out of strips to slip, whatever the dice say" {
  set_time_limit(5m)
  design = each(Design.all)
  expect can_always_slip(Coat(design.pattern()), [], each(Slant.all), design.slips)
}

test "slipping only stops short when neither slant has a strip left" (seed: u32, cut: Cut) {
  var rng = random.new(seed), made = List<Shift>()
  var coat = Coat(random_pattern(cut, 2, edit rng))
  while rng.choice(in_turn(coat, made)) is some(slip) {
    coat.shove(slip)
    made.push(slip)
  }

  expect Slant.all.all(slant => next_slips(coat, slant, made).is_empty())
}
