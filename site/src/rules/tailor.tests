import random
import ./course { Course }
import ./designs { Design }
import ./shift { Way }

fn expect_mended_in_par(course: Course) {
  coat = course.slipped_coat()
  tape = tailors_tape(coat) else panic("the Tailor gave up")
  run = tape.played_on(coat)
  expect run.is_finished() and run.ticks == tape.ticks()
  expect run.shoves == course.par()
}

test "the Tailor mends every coat in the wardrobe in par" {
  expect_mended_in_par(:wardrobe(each(Design.all)))
}

test "he mends a year's coats of the day too" {
  set_time_limit(120s)
  for day in 20_820..21_186 { expect_mended_in_par(:daily(u32(day))) }
}

test "every strip of every coat can be shoved both ways, without moving any other" {
  set_time_limit(120s)
  coat = Course.wardrobe(each(Design.all)).slipped_coat()
  for shift in Set.of(
    coat.worn.spots.flat_map(spot => Way.all.map(way => Shift.through(spot, way)))
  ) {
    var run = Run(coat)
    while run.shoves == 0 and run.ticks < 10 * ticks_a_second { run.step(input_toward(run, shift)) }
    expect run.shoves == 1 and run.coat.worn == coat.worn.shifted(shift)
  }
}

// He steers as a drag can, with sixteen headings.
test "the keyboard's eight headings can line up every one of those shoves too" {
  set_time_limit(120s)
  coat = Course.wardrobe(each(Design.all)).slipped_coat()
  var unseen =
    Set.of(coat.worn.spots.flat_map(spot => Way.all.map(way => Shift.through(spot, way))))
  var rng = random.new(1)
  for _ in 0..10_000 {
    if unseen.is_empty() { break }
    var run = Run(coat)
    for _ in 0..5 {
      input = Input { heading: Heading.of(rng.below(8) * 2) }
      for _ in 0..20 + rng.below(120) {
        run.step(input)
        if run.shoves == 0 and run.aim() is some(shift) { unseen.swap_remove(shift) }
      }
    }
  }

  expect unseen.is_empty()
}
