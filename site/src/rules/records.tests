import ./sewn { other_twin, twin }

const tidy = Record {
  ticks: 900,
  tape: "c900",
  feats: Feats { made_par: true, beat_tailor: false },
}

const quick = Record {
  ticks: 400,
  tape: "c400",
  feats: Feats { made_par: false, beat_tailor: true },
}

test "stars from different runs add up, and the faster run is kept" {
  var records = Records()
  for run in each([tidy, quick], [quick, tidy]) { records.add(:wardrobe(:pierrot), run) }
  best = records.get(:wardrobe(:pierrot)) else panic("it was added")
  expect best.tape == "c400" and best.feats.stars() == 3
  expect records.get(:wardrobe(:finale)) is none
}

test "only old coats of the day are forgotten, and not the one that's being played" {
  courses: List<Course> = [:daily(8), :daily(9), :daily(10), :wardrobe(:pierrot)]
  var records = Records()
  for course in courses { records.add(course, tidy) }
  records.enter(:daily(8), tidy, 40, [])
  expect courses.map(course => records.get(course) is not none) == [true, false, true, true]
}

test "a daily coat's record is kept for 30 days" {
  (today, is_kept) = each((100, true), (101, true), (130, true), (131, false), (0, true))
  var records = Records()
  records.enter(:daily(100), tidy, 100, [])
  records.enter(:wardrobe(:pierrot), quick, u32(today), [])
  expect (records.get(:daily(100)) is not none) == is_kept
}

test "an old daily coat's record is kept for 30 days from its latest run, even a slower one" {
  (today, is_kept) = each((520, true), (550, true), (551, false))
  var records = Records()
  records.enter(:daily(100), quick, 500, [])
  records.enter(:daily(100), tidy, 520, [])

  // A clock that's set back doesn't shorten that.
  records.enter(:daily(100), tidy, 3, [])
  records.enter(:wardrobe(:pierrot), quick, u32(today), [])
  expect records.get(:daily(100))?.ticks == if is_kept { some(u32(400)) } else { none }
}

test "a record that the first version saved is kept for 30 days from its coat's day" {
  (today, is_kept) = each((130, true), (131, false))
  record = `{"ticks":72,"tape":"e40c1m31","feats":{"made_par":true,"beat_tailor":false}}`
  var records = json.decode<Records>(`{"by_course":{"day100":` + record + `}}`)
  records.enter(:wardrobe(:pierrot), quick, u32(today), [])
  expect (records.get(:daily(100)) is not none) == is_kept
}

test "a sewn coat's record is kept while it's hung, and otherwise for 30 days from its latest run" {
  (today, is_kept) = each((0, true), (130, true), (131, false), (4_000_000_000, false))
  (hung, loose) = (Course.sewn(twin), Course.sewn(other_twin))
  var records = Records()
  records.enter(hung, tidy, 100, [])
  records.enter(loose, quick, 100, [])
  records.enter(:wardrobe(:understudy), quick, u32(today), [hung.key()])
  expect records.get(hung)?.ticks == 900 and (records.get(loose) is not none) == is_kept
}

// Real runs, since a record's tape is what tells it from another that has taken its name.
const kept: List<(Course, Text)> = [
  (:wardrobe(:understudy), "e40c1m31"),
  (:sewn(twin), "c70Q1q30"),
  (:daily(20_825), "c56b28g28b28h28o52g32h28c28j52b32i28h56m28p50Q31"),
  (:daily(20_826), "c37a37g37o37n12g62b37c1k36h37m37h37j37e37j37e37k37p37o10Q31g33i37m9a31"),
]

fn all_kept() -> Records {
  var records = Records()
  for (course, tape) in kept { records.add(course, Record { ..tidy, tape }) }
  records
}

// Where a record's name starts in the text, and where the record ends.
fn extent(text: Str, course: Course) -> (Int, Int) {
  start = text.find_bytes("\"{course.key()}\"") else panic("it was saved")
  ending = `"last_mended":0}`
  (start, start + (text[start..].find_bytes(ending) else panic("it ends")) + ending.size)
}

fn opened(text: Str) -> Records { Records.from_text(text) else Records().with_salvage(text) }

fn expect_others_kept(victim: Course, place: Int, size: Int, junk: Str) {
  text = json.encode(all_kept())
  (start, end) = extent(text, victim)
  from = start + place % (end - start)
  after = opened("{text[..from]}{junk}{text[min(from + size, end)..]}")
  for (course, _) in kept {
    if course != victim { expect after.get(course) == all_kept().get(course) }
  }
}

test "no byte of a record that's lost, changed or added costs another record" {
  set_time_limit(120s)
  (victim, _) = each(kept)
  for place in 0..200 {
    for junk in ["", "\"", "\\", "\{", "}", "[", "]", ":", ",", " ", "x", "5", "6", "é"] {
      for size in 0..=1 { expect_others_kept(victim, place, size, junk) }
    }
  }
}

test "nor does any stretch of it that's overwritten" (place: u8, size: u8, junk: Text) {
  expect_others_kept(each(kept).0, place, size, junk)
}

test "a text that's cut short keeps every record that ends before the cut" {
  text = json.encode(all_kept())
  for size in 0..text.size {
    expect Records.from_text(text[..size]) is none
    for (course, _) in kept {
      is_whole = extent(text, course).1 <= size
      expect opened(text[..size]).get(course)
        == if is_whole { all_kept().get(course) } else { none }
    }
  }
}

test "records whose heading is damaged count as damaged, and are all kept" {
  text = json.encode(all_kept()).replace("by_course", "by_coarse")
  expect Records.from_text(text) is none and Records().with_salvage(text) == all_kept()
}

test "whatever was saved reads back, and isn't taken for damaged" (records: Records) {
  expect Records.from_text(json.encode(records)) == records
}

test "spaces, and a field or a coat from another version, aren't damage" {
  text =
    json.encode(all_kept()).replace(`"tape"`, `"wind":{},"tape"`).replace("understudy", "zanni")
  expect Records.from_text(json.pretty(text)) == Records().with_salvage(json.pretty(text))
}

test "what's salvaged joins what was read before, and the faster run of each coat is kept" {
  (earlier, later) = each((tidy, quick), (quick, tidy))
  var before = Records(), saved = Records()
  before.add(:wardrobe(:finale), tidy)
  before.add(:wardrobe(:pierrot), earlier)
  saved.add(:wardrobe(:pierrot), later)
  saved.add(:daily(9), quick)
  after = before.with_salvage("{json.encode(saved)}oops")
  expect after.get(:wardrobe(:finale)) == tidy and after.get(:daily(9)) == quick
  expect after.get(:wardrobe(:pierrot)) is some(best)
    and best.tape == "c400"
    and best.feats.stars() == 3
}
