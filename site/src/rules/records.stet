// The player's best on each course, and how long it's kept.
import json { Json }
import ./course { Course, key_reads_back, looks_sewn }
import ./run { Run }

const days_kept = 30

// A mended coat earns one star, and these earn the other two. They needn't come in the same run.
pub data Feats { made_par: Bool, beat_tailor: Bool }
Feats is Json

// `tape` is the fastest run, as a tape's text. `last_mended` is the day of the latest run, which
// Records.enter fills in, and is 0 in a record from before it was kept.
pub data Record { ticks: u32, tape: Text, feats: Feats, last_mended: u32 = 0 }
pub Record is Json

pub type Records { by_course: Map<Text, Record> = Map() }
pub Records is Json

pub fn Records.new() -> Records { Records {} }

pub fn Records.count(self) -> Size { @by_course.size }

// These records and some others, by their courses' keys. A course in both keeps the best of each.
pub fn Records.joined_with(take self, others: Map<Text, Record>) -> Records {
  // Whatever the others are, no best that was here before is lost, made slower or loses a star.
  claim every key, best in old @by_course { result.has_as_good(key, best) }

  spec before = @by_course
  var all = self
  for key, record in others {
    invariant every name, best in before { all.has_as_good(name, best) }

    all.by_course[key] = if all.by_course.get(key) is some(best) {
      merged(best, record)
    } else {
      record
    }
  }

  all
}

spec fn Records.has_as_good(self, key: Str, best: Record) -> Bool {
  @by_course.get(key) is some(kept)
    and kept.ticks <= best.ticks
    and kept.feats.stars() >= best.feats.stars()
}

pub fn Feats.earned_by(run: Run, par: Int, tailor_ticks: Int?) -> Feats {
  // Par is made by equaling it, but a dead heat doesn't beat the Tailor.
  claim result.made_par == (run.shoves <= par)
  claim result.beat_tailor == (tailor_ticks is some(his) and his - run.ticks >= 1)

  Feats { made_par: run.shoves <= par, beat_tailor: tailor_ticks is some(his) and run.ticks < his }
}

pub fn Feats.stars(self) -> Int {
  claim result == [true, @made_par, @beat_tailor].count_of(true)

  1 + Int(@made_par) + Int(@beat_tailor)
}

pub fn Records.get(self, course: Course) -> Record? { @by_course.get(course.key()) }

// This is the only way for other files to add a run or to drop a record. `hung` has the keys of the
// sewn coats that are in the wardrobe.
pub fn Records.enter(edit self, course: Course, run: Record, today: u32, hung: [Text]) {
  // The course keeps its fastest run, with that run's own tape, and every star that it has earned.
  spec best = (old self).get(course) else run
  claim @get(course) is some(kept)
    and kept.ticks == min(best.ticks, run.ticks)
    and kept.tape == (if run.ticks < best.ticks { run.tape } else { best.tape })
    and kept.feats.made_par == (best.feats.made_par or run.feats.made_par)
    and kept.feats.beat_tailor == (best.feats.beat_tailor or run.feats.beat_tailor)
    and kept.last_mended == max((old self).get(course)?.last_mended else 0, today)

  // No other record is touched, unless it hasn't been mended for more than 30 days, and is for a
  // daily coat that's as old or for a sewn coat that isn't hung.
  claim every other: Course {
    if other != course {
      before = (old self).get(other)
      is_passing = (other is :daily(day) and today - day > 30)
        or (other is :sewn(_) and not hung.has(other.key()))
      is_stale = is_passing and before is some(record) and today - record.last_mended > 30
      @get(other) == if is_stale { none } else { before }
    }
  }

  prove every other: Course { Course.from_key(other.key()) == other } by { key_reads_back(other) }
  @add(course, Record { ..run, last_mended: today })
  @forget_before(Int(today) - days_kept, hung)
}

// Whichever coat a run was on, and whatever else is played, it or a faster one is there to race for
// the next 30 days.
pub proof fn a_best_lasts(records: Records, first: Finish, later: [Finish]) {
  require every finish in later { finish.day <= first.day + 30 }
  claim if saved_in_turn(records, first, later) is some(after) {
    after.get(first.course) is some(kept)
      and kept.ticks <= first.run.ticks
      and kept.last_mended >= first.day
  }

  if later.size > 0 { a_best_lasts(records, first, later[..later.size - 1]) }
}

// However long it is before the next run, a coat that stays hung keeps its best.
pub proof fn a_hung_best_lasts(records: Records, first: Finish, later: [Finish]) {
  require first.course is :sewn(_) and every finish in later { finish.hung.has(first.course.key()) }
  claim if saved_in_turn(records, first, later) is some(after) {
    after.get(first.course) is some(kept) and kept.ticks <= first.run.ticks
  }

  if later.size > 0 { a_hung_best_lasts(records, first, later[..later.size - 1]) }
}

pub data Finish { course: Course, run: Record, day: u32, hung: List<Text> }

spec fn saved_in_turn(records: Records, first: Finish, later: [Finish]) -> Records? {
  last = later.last() else return records.entered(first)
  (try saved_in_turn(records, first, later[..later.size - 1])).entered(last)
}

// Only claims call this. To them it's none if saving panics.
fn Records.entered(self, finish: Finish) -> Records? {
  var next = self
  next.enter(finish.course, finish.run, finish.day, finish.hung)
  next
}

fn Records.add(edit self, course: Course, run: Record) {
  claim @get(course) == if (old self).get(course) is some(best) { merged(best, run) } else { run }
  claim every key, record in old @by_course { key == course.key() or @by_course.get(key) == record }

  @by_course[course.key()] = if @get(course) is some(best) { merged(best, run) } else { run }
}

// Coats of the day, and sewn ones that aren't hung, would otherwise fill the browser's storage in
// time. A link can still lead to one, so any that was mended lately is spared.
fn Records.forget_before(edit self, first_kept: Int, hung: [Text]) {
  @by_course.retain((key, record) => {
    record.last_mended >= first_kept or not has_passed(key, first_kept, hung)
  })
}

fn has_passed(key: Str, first_kept: Int, hung: [Text]) -> Bool {
  // Reading a sewn coat's key takes a search, which a hung one is spared after every run.
  if looks_sewn(key) and hung.has(key) { return false }
  match Course.from_key(key) {
    some(:daily(day)) => day < first_kept
    some(:sewn(_)) => true
    else => false
  }
}

fn merged(best: Record, run: Record) -> Record {
  // A slower run never replaces the ghost, a time stays with its own tape, and no star is lost.
  claim result.ticks == min(best.ticks, run.ticks)
  claim result.tape == if run.ticks < best.ticks { run.tape } else { best.tape }
  claim result.feats.stars() >= max(best.feats.stars(), run.feats.stars())

  feats = Feats {
    made_par: best.feats.made_par or run.feats.made_par,
    beat_tailor: best.feats.beat_tailor or run.feats.beat_tailor,
  }

  last_mended = max(best.last_mended, run.last_mended)
  Record { ..if run.ticks < best.ticks { run } else { best }, feats, last_mended }
}
