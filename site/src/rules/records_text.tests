import ./course { Course }
import ./records { quick, tidy }
import ./sewn { twin }

// Real runs, since a record's tape is what tells it from another that has taken its name.
const kept: List<(Course, Text)> = [
  (:wardrobe(:understudy), "e40c1m31"),
  (:sewn(twin), "c70Q1q30"),
  (:daily(20_825), "c56b28g28b28h28o52g32h28c28j52b32i28h56m28p50Q31"),
  (:daily(20_826), "c37a37g37o37n12g62b37c1k36h37m37h37j37e37j37e37k37p37o10Q31g33i37m9a31"),
]

fn all_kept() -> Records {
  var records = Records()
  for (course, tape) in kept { records.enter(course, Record { ..tidy, tape }, 0, []) }
  records
}

// Where a record's name starts in the text, and where the record ends.
fn extent(text: Str, course: Course) -> (Int, Int) {
  start = text.find_bytes("\"{course.key()}\"") else panic("it was saved")
  ending = `"last_mended":0}`
  (start, start + (text[start..].find_bytes(ending) else panic("it ends")) + ending.size)
}

fn opened(text: Str) -> Records {
  read_whole(text) else Records().joined_with(readable_records(text))
}

fn expect_others_kept(victim: Course, place: Int, size: Int, junk: Str) {
  text = json.encode(all_kept())
  (start, end) = extent(text, victim)
  from = start + place % (end - start)
  after = opened("{text[..from]}{junk}{text[min(from + size, end)..]}")
  for (course, _) in kept {
    if course != victim { expect after.get(course) == all_kept().get(course) }
  }
}

test "no byte of a record that's lost, changed or added costs another record" {
  set_time_limit(120s)
  (victim, _) = each(kept)
  for place in 0..200 {
    for junk in ["", "\"", "\\", "\{", "}", "[", "]", ":", ",", " ", "x", "5", "6", "é"] {
      for size in 0..=1 { expect_others_kept(victim, place, size, junk) }
    }
  }
}

test "nor does any stretch of it that's overwritten" (place: u8, size: u8, junk: Text) {
  expect_others_kept(each(kept).0, place, size, junk)
}

test "a text that's cut short keeps every record that ends before the cut" {
  text = json.encode(all_kept())
  for size in 0..text.size {
    expect read_whole(text[..size]) is none
    for (course, _) in kept {
      is_whole = extent(text, course).1 <= size
      expect opened(text[..size]).get(course)
        == if is_whole { all_kept().get(course) } else { none }
    }
  }
}

test "records whose heading is damaged count as damaged, and are all kept" {
  text = json.encode(all_kept()).replace("by_course", "by_coarse")
  expect read_whole(text) is none and Records().joined_with(readable_records(text)) == all_kept()
}

test "whatever was saved reads back, and isn't taken for damaged" (records: Records) {
  expect read_whole(json.encode(records)) == records
}

test "spaces, and a field or a coat from another version, aren't damage" {
  text =
    json.encode(all_kept()).replace(`"tape"`, `"wind":{},"tape"`).replace("understudy", "zanni")
  expect read_whole(json.pretty(text)) == Records().joined_with(readable_records(json.pretty(text)))
}

test "what's salvaged joins what was read before, and the faster run of each coat is kept" {
  (earlier, later) = each((tidy, quick), (quick, tidy))
  var before = Records(), saved = Records()
  before.enter(:wardrobe(:finale), tidy, 0, [])
  before.enter(:wardrobe(:pierrot), earlier, 0, [])
  saved.enter(:wardrobe(:pierrot), later, 0, [])
  saved.enter(:daily(9), quick, 0, [])
  after = before.joined_with(readable_records("{json.encode(saved)}oops"))
  expect after.get(:wardrobe(:finale)) == tidy and after.get(:daily(9)) == quick
  expect after.get(:wardrobe(:pierrot)) is some(best)
    and best.tape == "c400"
    and best.feats.stars() == 3
}
