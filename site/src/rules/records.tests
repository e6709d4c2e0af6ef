const tidy = Record {
  ticks: 900,
  tape: "c900",
  feats: Feats { made_par: true, beat_tailor: false },
}

const quick = Record {
  ticks: 400,
  tape: "c400",
  feats: Feats { made_par: false, beat_tailor: true },
}

test "stars from different runs add up, and the faster run is kept" {
  var records = Records()
  for run in each([tidy, quick], [quick, tidy]) { records.add(:wardrobe(:pierrot), run) }
  best = records.get(:wardrobe(:pierrot)) else panic("it was added")
  expect best.tape == "c400" and best.feats.stars() == 3
  expect records.get(:wardrobe(:finale)) is none
}

test "only old coats of the day are forgotten, and not the one that's being played" {
  courses: List<Course> = [:daily(8), :daily(9), :daily(10), :wardrobe(:pierrot)]
  var records = Records()
  for course in courses { records.add(course, tidy) }
  records.forget_days_before(10, :daily(8))
  expect courses.map(course => records.get(course) is not none) == [true, false, true, true]
}
