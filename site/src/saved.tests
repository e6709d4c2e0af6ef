import json
import random
import test_tabs { BrowserTab, css, open_tab, wait }
import ./helpers {
  clock, coat_letters, copied_address, dig_in, ghost_progress, hold, mend_after, notices,
  open_with_records, play, run_up, run_up_wrongly, slipped, title,
}
import ./rules/designs { Design }
import ./rules/records { Feats }

with test_tabs

// A test's clock starts on 1 March 2027, which is this many days from the start of 1970.
const first_day: u32 = 20_878

fn first_hanger(tab: BrowserTab) -> Text { tab.texts(css("#coat-understudy small"))[0] }

fn earned(tab: BrowserTab) -> List<Text> { tab.texts(css(".feats .earned")) }

test "a best run outlasts a reload, and is the ghost when its coat is next chosen" {
  tab = open_tab("/")
  expect first_hanger(tab) == "1 slip"
  mend_after(tab, 0s)
  time = clock(tab).to_fixed(2)
  expect earned(tab) == ["★ Mended", "★ Par of 1 shove", "★ Under the Tailor's 2.62"]
  tab.reload()
  expect first_hanger(tab) == "★★★ {time}"
  expect title(tab) == "Arlecchino"
  tab.click(css("#coat-understudy"))
  expect tab.texts(css(".choices [aria-pressed=true]")) == ["Your best"]
  expect tab.is_visible("{time} to beat")
}

test "a slower run leaves the best alone, and a faster one replaces it" {
  set_time_limit(120s)
  tab = open_tab("/")
  mend_after(tab, 3s)
  first = clock(tab).to_fixed(2)
  expect earned(tab) == ["★ Mended", "★ Par of 1 shove"] and not tab.is_visible("New best")
  tab.press("r")
  mend_after(tab, 4s)
  expect first_hanger(tab) == "★★☆ {first}" and not tab.is_visible("New best")
  tab.press("r")
  mend_after(tab, 0s)
  expect first_hanger(tab) == "★★★ {clock(tab).to_fixed(2)}" and tab.is_visible("New best")
}

// With a frame for each tick, the run-up and the skid take exactly 101 of them.
fn mend_in(tab: BrowserTab, ticks: Int) {
  tab.set_frame_rate(100)
  mend_after(tab, 10ms * (ticks - 101))
  expect clock(tab) == F64(ticks) / 100.0
}

test "a dead heat with the Tailor earns no star, and a hundredth less does" {
  set_time_limit(120s)
  (ticks, stars, hanger) = each((261, 3, "★★★ 2.61"), (262, 2, "★★☆ 2.62"))
  tab = open_tab("/")
  mend_in(tab, ticks)
  expect earned(tab).size == stars and first_hanger(tab) == hanger
}

test "equaling a best isn't a new one" {
  set_time_limit(120s)
  tab = open_tab("/")
  mend_in(tab, 120)
  tab.click("Race this run")
  mend_in(tab, 120)
  expect tab.is_visible("It's a dead heat with your last run.") and not tab.is_visible("New best")
}

test "hints and pauses cost no time and no star" {
  tab = open_tab("/")
  run_up(tab)
  for key in ["h", "h", "p"] { tab.press(key) }
  wait(10s)
  tab.press("p")
  dig_in(tab)
  expect earned(tab).size == 3 and clock(tab).is_near(1.0, 0.03)
}

test "spare shoves cost the star for par" {
  tab = open_tab("/")
  run_up_wrongly(tab)
  hold(tab, ["up", "right"], 400ms)
  dig_in(tab)
  hold(tab, ["down", "right"], 450ms)
  dig_in(tab)
  wait(1s)
  expect tab.texts(css("#shoves")) == ["3"]
  expect earned(tab).has("★ Mended") and tab.is_visible("☆ Par of 1 shove")
}

test "a daily coat is judged by its own par and Tailor, and saved and sent under its own name" {
  set_time_limit(120s)
  (tape, par, hanger) = each(
    ("c44a22e22a22e22a22g48Q1q30a9c33Q1q30i24g25Q1q30", "★ Par of 3 shoves", "★★★ 3.86"),
    ("a39Q1q30a30g50Q1q30c39Q1q30g39Q1q30", "☆ Par of 3 shoves", "★★☆ 3.21"),
  )

  tab = open_tab("/")
  wait(24h)
  tab.reload()
  tab.click(css("#coat-day20879"))
  play(tab, tape)
  expect tab.texts(css(".feats li")) == ["★ Mended", par, "★ Under the Tailor's 9.05"]
  expect tab.texts(css("#coat-day20879 small")) == [hanger] and tab.count(css(".stars")) == 1
  tab.click("Copy a challenge")
  expect (tab.copied() else "").ends_with("#ghost=day20879-{tape}")
}

test "a run that's abandoned isn't saved" {
  tab = open_tab("/")
  run_up(tab)
  tab.press("r")
  tab.reload()
  expect first_hanger(tab) == "1 slip"
}

test "the game goes on when its storage is damaged or full" {
  tab = open_with_records("[oops")
  tab.set_storage_full(true)
  expect coat_letters(tab) == slipped
  mend_after(tab, 0s)
  tab.click("Race this run")
  expect tab.count(css("#ghost")) == 1
}

test "the sound stays off once it's been turned off" {
  tab = open_tab("/")
  tab.click("Sound on")
  tab.reload()
  expect tab.is_visible("Sound off")
  tab.press("m")
  expect tab.is_visible("Sound on")
}

test "once the wardrobe is mended, the page opens on the coat of the day" {
  var all = Records()
  feats = Feats { made_par: false, beat_tailor: false }
  for design in Design.all {
    all.enter(:wardrobe(design), Record { ticks: 6_205, tape: "q6205", feats }, first_day, [])
  }

  tab = open_with_records(json.encode(all))
  expect title(tab) == "Coat of the day"
  expect first_hanger(tab) == "★☆☆ 1:02.05"
}

test "a best run that the first version saved still shows, and its ghost mends the coat" {
  record = `{"ticks":72,"tape":"e40c1m31","feats":{"made_par":true,"beat_tailor":false}}`
  tab = open_with_records(`{"by_course":{"understudy":` + record + `}}`)
  expect first_hanger(tab) == "★★☆ 0.72"
  tab.click(css("#coat-understudy"))
  hold(tab, ["up"], 1s)
  expect ghost_progress(tab) == ["0.72 to beat", "Its coat is mended"]
}

test "finishing a run drops a daily coat's record after 30 days, and no sooner" {
  feats = Feats { made_par: true, beat_tailor: false }
  days = [first_day, first_day - 1, first_day - 30, first_day - 31]
  var before = Records()
  for day in days {
    before.enter(:daily(day), Record { ticks: 900, tape: "q900", feats }, day, [])
  }

  tab = open_with_records(json.encode(before))
  expect tab.texts(css("#coat-day20878 small")) == ["★★☆ 9.00"]
  mend_after(tab, 0s)
  after = json.decode<Records>(tab.stored(:local, "harlequin.records") else "")
  expect days.map(day => after.get(:daily(day)) is not none) == [true, true, true, false]
}

test "a best on an old daily coat from a link outlasts a run on another coat" {
  set_time_limit(120s)
  tape = "a39Q1q30a30g50Q1q30c39Q1q30g39Q1q30"
  tab = open_tab("/")
  wait(24h * 40)

  // The page's own day is out of date if it's been open all this time.
  if each(true, false) { tab.reload() }
  tab.visit("/#ghost=day20879-{tape}")
  play(tab, tape)
  expect tab.is_visible("Your best")
  tab.reload()
  tab.click(css("#coat-understudy"))
  mend_after(tab, 0s)
  expect first_hanger(tab).starts_with("★")
  tab.reload()
  tab.visit("/#ghost=day20879-{tape}")
  expect title(tab) == "Daily coat 20879" and tab.is_visible("Your best")
}

test "two tabs that run at the same time both keep the faster run" {
  set_time_limit(120s)
  (quick, slow) = (open_tab("/"), open_tab("/"))
  slow.press("up")
  wait(2s)
  mend_after(quick, 0s)
  run_up(slow)
  dig_in(slow)
  expect slow.count(css(".curtain-call")) == 1 and clock(slow) > clock(quick) + 2.0
  expect not slow.is_visible("New best")
  for tab in [quick, slow] { expect first_hanger(tab) == "★★★ {clock(quick).to_fixed(2)}" }
}

const notice = "Some of your saved records couldn't be read, so their coats show as unmended."

test "a record that can't be read costs only itself, and the page says so until the next save" {
  set_time_limit(120s)
  good = `{"ticks":72,"tape":"e40c1m31","feats":{"made_par":true,"beat_tailor":true}}`
  stored = `{"by_course":{"understudy":` + good + `,"arlecchino":{"ticks":"x"}}}`
  tab = open_with_records(stored)
  expect title(tab) == "Arlecchino" and notices(tab) == [notice]
  expect first_hanger(tab) == "★★★ 0.72" and tab.texts(css("#coat-arlecchino small")) == ["2 slips"]
  tab.reload()
  expect notices(tab) == [notice]

  tab.click(css("#coat-understudy"))
  expect tab.is_visible("0.72 to beat")
  mend_in(tab, 401)
  tab.reload()
  expect first_hanger(tab) == "★★★ 0.72" and notices(tab).is_empty()
  expect tab.stored(:local, "harlequin.records.unread") == stored
}

test "if none of the records can be read, the game says so and starts afresh" {
  set_time_limit(120s)
  tab = open_with_records("[oops")
  expect title(tab) == "Understudy" and notices(tab) == [notice]
  expect tab.count(css(".stars")) == 0
  mend_in(tab, 401)
  tab.reload()
  expect first_hanger(tab) == "★★☆ 4.01" and notices(tab).is_empty()
  expect tab.stored(:local, "harlequin.records.unread") == "[oops"
}

test "there's no notice when nothing has been saved" { expect notices(open_tab("/")).is_empty() }

const bests: List<(Text, Text, Text)> = [
  ("arlecchino", "e37c1m36d74p37f37n58Q31", "3.11"),
  ("day20878", "q900", "9.00"),
  ("pierrot", "e35g35b35o35g35h35c35i35c35d15Q31b24c35o45g31", "4.96"),
]

fn entry_for(key: Str, tape: Str, time: Str) -> Text {
  feats = Feats { made_par: true, beat_tailor: false }
  ticks = u32(time.replace(".", "").to_int() else panic("it's a time"))
  "\"{key}\":{json.encode(Record { ticks, tape, feats })}"
}

// Some of these leave the text as JSON, and most don't.
fn damaged_forms(entry: Str) -> List<Text> {
  (key, _) = entry.cut(':')
  [
    "{key}:null",
    entry.replace(`"ticks":`, `"ticks":-`),
    entry.replace("true", `"yes"`),
    entry.replace(`"tape"`, `"tap"`),
    entry.replace(`"tape":"`, `"tape":`),
    entry.replace(`"feats":{`, `"feats":{{`),
    entry.replace(`,"feats"`, `}},"feats"`),
    Text(entry[1..]),
    Text(entry[..entry.size / 2]),
    Text(entry[entry.size / 2..]),
  ]
}

fn expect_bests_but(tab: BrowserTab, victim: Int) {
  for at, (key, _, time) in bests {
    hanger = tab.texts(css("#coat-{key} small"))[0]
    if at == victim {
      expect hanger.ends_with(" slips")
    } else {
      tab.click(css("#coat-{key}"))
      expect hanger == "★★☆ {time}" and tab.is_visible("{time} to beat")
    }
  }
}

test "however one record is damaged, the others show with their ghosts, and outlast a save" {
  set_time_limit(120s)
  (victim, form) = (each(0..3), each(0..10))
  var entries = bests.map(((key, tape, time)) => entry_for(key, tape, time))
  entries[victim] = damaged_forms(entries[victim])[form]
  stored = `{"by_course":{` + entries.join(",") + "}}"
  tab = open_with_records(stored)
  expect_bests_but(tab, victim)
  expect notices(tab) == [notice]

  tab.set_frame_rate(10)
  tab.click(css("#coat-understudy"))
  mend_after(tab, 0s)
  tab.reload()
  expect_bests_but(tab, victim)
  expect first_hanger(tab).starts_with("★") and notices(tab).is_empty()
  expect tab.stored(:local, "harlequin.records.unread") == stored
}

test "even a run that betters nothing puts the damage aside" {
  set_time_limit(120s)
  tab = open_tab("/")
  mend_in(tab, 120)
  damaged = (tab.stored(:local, "harlequin.records") else panic("a run was saved")) + "oops"
  tab.store(:local, "harlequin.records", damaged)
  tab.reload()
  tab.click(css("#coat-understudy"))
  mend_in(tab, 130)
  tab.reload()
  expect first_hanger(tab) == "★★★ 1.20" and notices(tab).is_empty()
  expect tab.stored(:local, "harlequin.records.unread") == damaged
}

test "two tabs that opened on the same damage both keep the good records, and the faster run" {
  set_time_limit(120s)
  (key, tape, time) = bests[0]
  stored = `{"by_course":{"finale":{"ti,` + entry_for(key, tape, time) + "}}"
  (quick, slow) = (open_with_records(stored), open_tab("/"))
  slow.press("up")
  mend_in(quick, 120)
  run_up(slow)
  dig_in(slow)
  expect slow.count(css(".curtain-call")) == 1
  quick.reload()
  for tab in [quick, slow] {
    expect first_hanger(tab) == "★★★ 1.20"
    expect tab.texts(css("#coat-arlecchino small")) == ["★★☆ 3.11"]
  }

  expect notices(quick).is_empty() and quick.stored(:local, "harlequin.records.unread") == stored
}

test "the good records outlast a save that finds the storage full" {
  (key, tape, time) = bests[0]
  stored = `{"by_course":{` + entry_for(key, tape, time) + `,"finale":`
  tab = open_with_records(stored)
  tab.set_storage_full(true)
  mend_after(tab, 0s)
  expect tab.texts(css("#coat-arlecchino small")) == ["★★☆ 3.11"]
  tab.reload()
  expect tab.texts(css("#coat-arlecchino small")) == ["★★☆ 3.11"] and notices(tab) == [notice]
}

test "a tab that never heard of a best, or of the damage beside it, still keeps that best" {
  (key, tape, time) = bests[0]
  stored = `{"by_course":{"finale":{"ti,` + entry_for(key, tape, time) + "}}"
  tab = open_with_records(`{"by_course":{` + entry_for("finale", "q900", "9.00") + "}}")
  tab.store(:local, "harlequin.records", stored, is_heard: false)
  mend_after(tab, 0s)
  tab.reload()
  expect tab.texts(css("#coat-arlecchino small")) == ["★★☆ 3.11"] and notices(tab).is_empty()
  expect first_hanger(tab).starts_with("★★★")

  // The tab had read this one before it was damaged.
  expect tab.texts(css("#coat-finale small")) == ["★★☆ 9.00"]
}

// Stet shows notices of its own in #notices.
fn warnings(tab: BrowserTab) -> Int {
  tab.count(css(".toast, #notices > *"), showing: "couldn't be saved")
}

test "each run that can't be saved is mentioned, and the best of them is saved once there's room" {
  set_time_limit(120s)
  tab = open_tab("/")
  tab.set_storage_full(true)
  for ticks in [401, 110] {
    mend_in(tab, ticks)
    expect warnings(tab) == 1
    tab.click("Dismiss")
    tab.press("r")
    expect warnings(tab) == 0
  }

  expect first_hanger(tab) == "★★★ 1.10" and tab.is_visible("Your best")
  tab.set_storage_full(false)
  mend_in(tab, 301)
  expect warnings(tab) == 0 and not tab.is_visible("New best")
  tab.reload()
  expect first_hanger(tab) == "★★★ 1.10"
}

fn stored_records(tab: BrowserTab) -> Records {
  read_whole(tab.stored(:local, "harlequin.records") else "") else Records()
}

test "however the storage fills and empties, a best is saved or warned of, and no other is lost" {
  set_time_limit(120s)
  var rng = random.new(each(u32(0), 1, 2, 3, 4, 5))
  var best = u32.max_value(), others = List<Course>()
  feats = Feats { made_par: true, beat_tailor: false }
  tab = open_tab("/")
  tab.set_frame_rate(10)
  for design in Design.all[1..] {
    // Another tab saves a run on some other coat.
    if rng.below(3) == 0 {
      var theirs = stored_records(tab)
      theirs.enter(:wardrobe(design), Record { ticks: 900, tape: "q900", feats }, first_day, [])
      tab.set_storage_full(false)
      tab.store(:local, "harlequin.records", json.encode(theirs), is_heard: rng.below(2) == 0)
      others.push(:wardrobe(design))
    }

    is_full = rng.below(2) == 0
    tab.set_storage_full(is_full)
    mend_after(tab, 200ms * rng.below(10))
    best = min(best, u32((clock(tab) * 100.0).round().to_int() else panic("it's a time")))
    stored = stored_records(tab)
    if stored.get(:wardrobe(:understudy))?.ticks != best { expect is_full and warnings(tab) == 1 }
    if not is_full { expect warnings(tab) == 0 }
    expect first_hanger(tab).ends_with((F64(best) / 100.0).to_fixed(2))
    expect others.all(course => stored.get(course) is not none)
    if warnings(tab) > 0 { tab.click("Dismiss") }
    tab.press("r")
  }
}

const unsaved_run = "Your run of 1.01 couldn't be saved on this device."

test "a run that can't be saved is mentioned for ten seconds, and can be sent until a reload" {
  set_time_limit(120s)
  tab = open_tab("/")
  tab.set_storage_full(true)
  play(tab, "c70Q1q30")
  expect notices(tab) == [unsaved_run]
  wait(9s)
  expect notices(tab) == [unsaved_run]
  wait(2s)
  expect notices(tab).is_empty()
  tab.click("Copy my best")
  expect copied_address(tab) == "/#ghost=understudy-c70Q1q30"
  tab.reload()
  expect first_hanger(tab) == "1 slip"
}

test "a sound setting that can't be saved is mentioned, and lasts until a reload" {
  tab = open_tab("/")
  tab.set_storage_full(true)
  tab.press("m")
  expect notices(tab) == ["The sound setting couldn't be saved on this device."]
  expect tab.is_visible("Sound off")
  tab.reload()
  expect tab.is_visible("Sound on") and notices(tab).is_empty()
}

test "an unsaved best and the good records in a damaged text are both saved once there's room" {
  set_time_limit(120s)
  record = `{"ticks":496,"tape":"` + bests[2].1 + `","feats":{"made_par":true,"beat_tailor":true}}`
  stored = `{"by_course":{"pierrot":` + record
  tab = open_with_records(stored)
  tab.set_storage_full(true)
  play(tab, "c70Q1q30")
  expect notices(tab) == [unsaved_run, notice]
  wait(11s)
  tab.set_storage_full(false)
  tab.press("r")
  mend_in(tab, 301)
  expect notices(tab).is_empty()
  tab.reload()
  expect notices(tab).is_empty() and first_hanger(tab) == "★★★ 1.01"
  expect tab.texts(css("#coat-pierrot small")) == ["★★★ 4.96"]
  expect tab.stored(:local, "harlequin.records.unread") == stored
}
