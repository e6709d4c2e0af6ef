import ./sewn { other_twin, twin }

pub const tidy = Record {
  ticks: 900,
  tape: "c900",
  feats: Feats { made_par: true, beat_tailor: false },
}

pub const quick = Record {
  ticks: 400,
  tape: "c400",
  feats: Feats { made_par: false, beat_tailor: true },
}

test "stars from different runs add up, and the faster run is kept" {
  var records = Records()
  for run in each([tidy, quick], [quick, tidy]) { records.add(:wardrobe(:pierrot), run) }
  best = records.get(:wardrobe(:pierrot)) else panic("it was added")
  expect best.tape == "c400" and best.feats.stars() == 3
  expect records.get(:wardrobe(:finale)) is none
}

test "only old coats of the day are forgotten, and not the one that's being played" {
  courses: List<Course> = [:daily(8), :daily(9), :daily(10), :wardrobe(:pierrot)]
  var records = Records()
  for course in courses { records.add(course, tidy) }
  records.enter(:daily(8), tidy, 40, [])
  expect courses.map(course => records.get(course) is not none) == [true, false, true, true]
}

test "a daily coat's record is kept for 30 days" {
  (today, is_kept) = each((100, true), (101, true), (130, true), (131, false), (0, true))
  var records = Records()
  records.enter(:daily(100), tidy, 100, [])
  records.enter(:wardrobe(:pierrot), quick, u32(today), [])
  expect (records.get(:daily(100)) is not none) == is_kept
}

test "an old daily coat's record is kept for 30 days from its latest run, even a slower one" {
  (today, is_kept) = each((520, true), (550, true), (551, false))
  var records = Records()
  records.enter(:daily(100), quick, 500, [])
  records.enter(:daily(100), tidy, 520, [])

  // A clock that's set back doesn't shorten that.
  records.enter(:daily(100), tidy, 3, [])
  records.enter(:wardrobe(:pierrot), quick, u32(today), [])
  expect records.get(:daily(100))?.ticks == if is_kept { some(u32(400)) } else { none }
}

test "a record that the first version saved is kept for 30 days from its coat's day" {
  (today, is_kept) = each((130, true), (131, false))
  record = `{"ticks":72,"tape":"e40c1m31","feats":{"made_par":true,"beat_tailor":false}}`
  var records = json.decode<Records>(`{"by_course":{"day100":` + record + `}}`)
  records.enter(:wardrobe(:pierrot), quick, u32(today), [])
  expect (records.get(:daily(100)) is not none) == is_kept
}

test "a sewn coat's record is kept while it's hung, and otherwise for 30 days from its latest run" {
  (today, is_kept) = each((0, true), (130, true), (131, false), (4_000_000_000, false))
  (hung, loose) = (Course.sewn(twin), Course.sewn(other_twin))
  var records = Records()
  records.enter(hung, tidy, 100, [])
  records.enter(loose, quick, 100, [])
  records.enter(:wardrobe(:understudy), quick, u32(today), [hung.key()])
  expect records.get(hung)?.ticks == 900 and (records.get(loose) is not none) == is_kept
}
