// The game that's on the stage, and the loop that moves it on.
import ./chosen
import ./controls
import ./rules/challenge { Challenge }
import ./rules/choice { Choice }
import ./rules/course { Course }
import ./rules/link { Link }
import ./rules/race { Race }
import ./rules/records { Feats, Record }
import ./rules/skater { tick_seconds }
import ./rules/tailor { tailors_tape }
import ./rules/tape { Playback, Tape }
import ./rules/thread { Thread }
import ./saved
import ./sound

// A long gap between frames counts as this many seconds, so that a stutter doesn't fling the
// button.
const longest_frame = 0.1

pub type Phase = ready | skating | paused | finished | watching

pub table Rival | label: Str    | mention: Str {
  nobody        | "Nobody"      | "nobody"
  tailor        | "The Tailor"  | "the Tailor"
  best          | "Your best"   | "your best"
  last          | "Last run"    | "your last run"
  friend        | "Your friend" | "your friend"
}

pub var race = Race(chosen.course.slipped_coat())
pub var thread = Thread(@race.run.skater.position)
pub var rival = Rival.nobody
pub var phase = Phase.ready

// Whether the last skid was too slow to move its strip.
pub var was_too_slow = false

// How far the screen is into the next tick, from 0 to 1.
pub var lead = 0.0

// Whether the run that has just finished beat an earlier best.
pub var is_new_best = false

// The chalk marks the next strip on the way home.
pub var shows_chalk = starts_with_chalk(chosen.course)

// The workshop covers the stage, and even the Tailor waits for it.
pub var is_sewing = false

// The Tailor's inputs, while the player is watching him.
var lesson = Playback(Tape())

var last_tape: Tape? = none
var challenge: Challenge? = none

live tailor_tape = tailors_tape(chosen.course.slipped_coat())

live is_moving = @phase is :skating | :watching and not @race.run.is_finished() and not @is_sewing

// A long skid has one tick between its diamonds, on which its strip hasn't really stopped.
live is_skidding_on = @phase == :skating and controls.is_brake_held and @race.run.aim() is not none

pub live can_undo = @phase is :skating | :paused and @race.run.can_undo() and not @is_skidding_on

pub live tailor_ticks = @tailor_tape.map(tape => tape.ticks())

pub live feats = Feats.earned_by(@race.run, chosen.course.par(), @tailor_ticks)

// A rival's run on this course, if there is one.
pub fn tape_of(whose: Rival) -> Tape? {
  match whose {
    :nobody => none
    :tailor => @tailor_tape
    :best => Tape.from_text((try saved.records.get(chosen.course)).tape)
    :last => @last_tape
    :friend => if @challenge is some(sent) and sent.course == chosen.course {
      sent.tape
    } else {
      none
    }
  }
}

pub fn choose(coat: Choice) {
  if coat.course() != chosen.course { @last_tape = none }
  chosen.set(coat)
  @shows_chalk = starts_with_chalk(chosen.course)
  race_against(usual_rival())
}

pub fn accept(link: Link) {
  @challenge = if link is :ghost(sent, _) { sent } else { none }
  choose(link.choice())
}

pub fn race_against(whose: Rival) {
  @rival = whose
  restart()
}

// A run that's under way goes on.
pub fn set_rival(whose: Rival) {
  @rival = whose
  if @phase is :finished | :watching { restart() } else { @race.set_ghost(tape_of(whose)) }
}

pub fn restart() {
  controls.release_all()
  set_up_race()
  Window.scroll_into_view("stage")
}

fn set_up_race() {
  @race = Race(chosen.course.slipped_coat())
  @race.set_ghost(tape_of(@rival))
  @thread = Thread(@race.run.skater.position)
  @phase = :ready
  @was_too_slow = false
  @lead = 0.0
}

// The clock starts, or starts again, as soon as the player steers.
pub fn wake() {
  if not controls.is_steering { return }
  if @phase == :watching { set_up_race() }
  resume()
}

pub fn undo() {
  if @can_undo { @race.undo() }
}

pub fn toggle_chalk() { @shows_chalk = not @shows_chalk }

pub fn toggle_watching() {
  was_watching = @phase == :watching
  restart()
  if was_watching { return }
  @lesson = Playback(@tailor_tape else return)
  @race.set_ghost(none)
  @phase = :watching
}

pub fn toggle_pause() {
  if @phase == :paused { resume() } else { pause() }
}

// The stage takes the focus, so that Space can't press a button that was clicked earlier.
fn resume() {
  if @phase is not :ready | :paused { return }
  controls.forget_tap()
  @phase = :skating
  Window.focus("stage")
  Window.scroll_into_view("stage")
}

pub fn pause() {
  controls.release_all()
  if @phase == :skating { @phase = :paused }
}

pub fn enter_workshop() {
  pause()
  @is_sewing = true
}

pub fn leave_workshop() { @is_sewing = false }

task call_opening_ghost { set_rival(usual_rival()) }

task skate {
  run while @is_moving

  var last_frame = await Window.next_frame()
  loop {
    now = await Window.next_frame()
    @lead += min((now - last_frame) / 1000.0, longest_frame) / tick_seconds
    last_frame = now
    while @lead >= 1.0 and @is_moving {
      @lead -= 1.0
      tick()
    }

    @thread.drag_to(@race.run.button_at(@lead))
  }
}

task end_lesson {
  run while @phase == :watching and @race.run.is_finished()

  await sleep(1.5s)
  set_up_race()
}

// A key that's let go in another window or page is never reported. Back and Forward hide the page
// without a blur, and may bring it back just as it was.
task pause_when_away {
  loop {
    await Window.wait_for(["blur", "pagehide", "visibilitychange"])
    pause()
  }
}

fn tick() {
  (shoves_before, way_before) = (@race.run.shoves, @race.run.coat.way_home.size)
  @race.step(if @phase == :watching { @lesson.next() } else { controls.next_input(@race.run.rink) })
  if @race.run.is_finished() {
    sound.fanfare()
    if @phase == :skating { finish() }
  } else if @race.run.shoves > shoves_before {
    sound.settle(@race.run.coat.way_home.size < way_before)
  } else if @race.run.skid is some(skid) and skid.age == 0 {
    sound.dig_in(skid.bites)
    @was_too_slow = not skid.bites
  }
}

fn finish() {
  @phase = :finished
  @lead = 0.0
  @last_tape = @race.tape
  ticks = u32(@race.run.ticks)
  @is_new_best = saved.records.get(chosen.course) is some(best) and ticks < best.ticks
  saved.add_run(
    chosen.course,
    Record { ticks, tape: @race.tape.text(), feats: @feats },
    chosen.day_now(),
  )
}

// The first two coats are lessons, until they've been mended.
fn starts_with_chalk(course: Course) -> Bool {
  course is :wardrobe(:understudy | :arlecchino) and saved.records.get(course) is none
}

// There's no ghost on a first attempt, since it would give the puzzle away.
fn usual_rival() -> Rival {
  if tape_of(:friend) is not none { return :friend }
  if tape_of(:best) is none { :nobody } else { :best }
}
