// The run that's on the stage, from choosing its coat to saving it.
import ./chosen
import ./controls
import ./frames
import ./ghosts { Rival }
import ./rules/choice { Choice }
import ./rules/input { Input }
import ./rules/race { Race }
import ./rules/records { Feats, Record }
import ./saved
import ./sound

pub type Phase = ready | skating | paused | finished | watching

pub var race = Race(chosen.course.slipped_coat())
pub var rival = Rival.nobody
pub var phase = Phase.ready

// Whether the last skid was too slow to move its strip.
pub var was_too_slow = false

// Whether the run that has just finished beat an earlier best.
pub var is_new_best = false

// The chalk marks the next strip on the way home.
pub var shows_chalk = starts_with_chalk()

// A long skid has one tick between its diamonds, on which its strip hasn't really stopped.
live is_skidding_on = @phase == :skating and controls.is_brake_held and @race.run.aim() is not none

pub live can_undo = @phase is :skating | :paused and @race.run.can_undo() and not @is_skidding_on

pub live feats = Feats.earned_by(@race.run, chosen.course.par(), ghosts.tailor_ticks)

pub fn choose(coat: Choice) {
  if coat.course() != chosen.course { ghosts.set_last_run(none) }
  chosen.set(coat)
  @shows_chalk = starts_with_chalk()
  restart_against(ghosts.usual_rival())
}

pub fn restart_against(next: Rival) {
  @rival = next
  restart()
}

// Once the run has ended, or during a lesson, there's none to carry on, so this starts another.
pub fn carry_on_against(next: Rival) {
  @rival = next
  if @phase is :finished | :watching { restart() } else { @race.set_ghost(ghosts.tape_of(next)) }
}

pub fn restart() {
  controls.release_all()
  set_up_race()
  Window.scroll_into_view("stage")
}

// Unlike a restart, this leaves the controls and the page's scrolling alone.
pub fn set_up_race() {
  @race = Race(chosen.course.slipped_coat())
  @race.set_ghost(ghosts.tape_of(@rival))
  @phase = :ready
  @was_too_slow = false
  frames.start_over()
}

// The rival sits out the Tailor's lesson.
pub fn start_watching() {
  @race.set_ghost(none)
  @phase = :watching
}

// The clock starts, or starts again, as soon as the player steers.
pub fn wake() {
  if not controls.is_steering { return }
  if @phase == :watching { set_up_race() }
  start_or_resume()
}

pub fn undo() {
  if @can_undo { @race.undo() }
}

pub fn toggle_chalk() { @shows_chalk = not @shows_chalk }

pub fn toggle_pause() {
  if @phase == :paused { start_or_resume() } else { pause() }
}

// The stage takes the focus, so that Space can't press a button that was clicked earlier.
fn start_or_resume() {
  if @phase is not :ready | :paused { return }
  controls.forget_tap()
  @phase = :skating
  Window.focus("stage")
  Window.scroll_into_view("stage")
}

pub fn pause() {
  controls.release_all()
  if @phase == :skating { @phase = :paused }
}

task call_opening_ghost { carry_on_against(ghosts.usual_rival()) }

// A key that's let go in another window or page is never reported. Back and Forward hide the page
// without a blur, and may bring it back just as it was.
task pause_when_away {
  loop {
    await Window.wait_for(["blur", "pagehide", "visibilitychange"])
    pause()
  }
}

pub fn tick(input: Input) {
  (shoves_before, way_before) = (@race.run.shoves, @race.run.coat.way_home.size)
  @race.step(input)
  if @race.run.is_finished() {
    sound.fanfare()
    if @phase == :skating { finish() }
  } else if @race.run.shoves > shoves_before {
    sound.settle(@race.run.coat.way_home.size < way_before)
  } else if @race.run.skid is some(skid) and skid.age == 0 {
    sound.dig_in(skid.bites)
    @was_too_slow = not skid.bites
  }
}

fn finish() {
  @phase = :finished
  ghosts.set_last_run(@race.tape)
  ticks = u32(@race.run.ticks)
  @is_new_best = saved.records.get(chosen.course) is some(best) and ticks < best.ticks
  run = Record { ticks, tape: @race.tape.text(), feats: @feats }
  saved.add_run(chosen.course, run, chosen.day_now())
}

// The first two coats teach the game, so they have chalk until they've been mended.
fn starts_with_chalk() -> Bool {
  chosen.course is :wardrobe(:understudy | :arlecchino) and saved.records.get(chosen.course) is none
}
