import ./sewn { Cut, random_sewn, twin }

fn expect_fairly_slipped(course: Course) {
  var coat = course.slipped_coat()
  expect not coat.is_mended()
  expect coat.way_home.size == course.par()
  for shift in copy coat.way_home { coat.shove(shift) }
  expect coat.worn == course.pattern()
}

test "every coat in the wardrobe starts astray, and can be mended in par" {
  expect_fairly_slipped(:wardrobe(each(Design.all)))
}

test "so can the coat of every day for three years" {
  for day in 20_800..21_900 { expect_fairly_slipped(:daily(u32(day))) }
}

test "so can the coat of any day that a link could name" (day: u32) {
  expect_fairly_slipped(:daily(day))
}

test "a design that comes round again has slipped in another way" {
  (first, again) = (Course.daily(20_827), Course.daily(20_832))
  expect first.pattern() == again.pattern()
  expect first.slipped_coat().worn != again.slipped_coat().worn
}

test "a course is found by its key" (course: Course) {
  expect Course.from_key(course.key()) == course
}

test "so is a sewn one" (seed: u32, cut: Cut, slips: Par) {
  course = Course.sewn(random_sewn(cut, slips, seed))
  expect Course.from_key(course.key()) == course
}

test "a sewn copy of a coat in the wardrobe is another course" {
  (copied, original) = (Course.sewn(twin), Course.wardrobe(:understudy))
  expect copied.slipped_coat().worn == original.slipped_coat().worn
    and copied.key() != original.key()
}

test "a key that names no course is refused" {
  expect Course.from_key(each("", "day", "day-1", "day4294967296", "Pierrot", "sewn", "sewn1"))
    is none
}

test "every drawing fills a rectangle, with no gaps and no corners" {
  spots = each(Design.all).pattern().spots
  last = spots.last() else panic("a drawing has diamonds")
  (columns, rows) = (Int(last.column) + 2, Int(last.row) + 1)
  expect spots.size == columns * rows / 2
  expect spots.all(spot => (spot.column + spot.row) % 2 == 1 and spot.column < columns)
}

test "Arlecchino's two strips only go back in one order, as its note says" {
  var coat = Course.wardrobe(:arlecchino).slipped_coat()
  for shift in coat.way_home.reversed() { coat.shove(shift) }
  expect not coat.is_mended()
}
