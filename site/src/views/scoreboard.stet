// How the run is going, and the buttons that control it.
import icons { Icon }
import ../chosen
import ../game
import ../lesson
import ../picture/diamonds { Swatch }
import ../rules/clock { stopwatch }
import ../saved

pub view Scoreboard() {
  live coat = game.race.run.coat

  <section class="scoreboard" aria-label="Score">
    // A name in a link that's written by hand could otherwise take 24 lines.
    <h2><bdi>{chosen.title.replace("\n", " ")}</bdi></h2>
    <p class="clock" role="timer">{stopwatch(game.race.run.ticks)}</p>
    <dl>
      <div><dt>"Astray"</dt><dd id="astray">"{@coat.astray_count()}"</dd></div>
      <div><dt>"Shoves"</dt><dd id="shoves">"{game.race.run.shoves}"</dd></div>
      <div><dt>"Par"</dt><dd id="par">"{chosen.course.par()}"</dd></div>
    </dl>
  </section>
}

pub view Goal() {
  live wanted = game.race.run.coat.wanted

  <section class="goal">
    <Swatch pattern={@wanted} role="img" aria-label="The finished pattern"/>
    <div>
      <h3>"The pattern"</h3>
      <p>"A diamond that's astray wears a patch of the color that belongs there."</p>
    </div>
  </section>
}

// These are apart from the other tools, since a phone keeps them in view with the stage.
pub view RunTools() {
  <section class="tools run-tools" aria-label="This run">
    <UndoButton/>
    <button on.click={game.restart()}><Icon name={icons.rotate_ccw}/>"Restart"</button>
    <button disabled={game.phase is not :skating | :paused} on.click={game.toggle_pause()}>
      if game.phase == :paused {
        <Icon name={icons.play}/>"Resume"
      } else {
        <Icon name={icons.pause}/>"Pause"
      }
    </button>
  </section>
}

pub view Tools(on.help) {
  <section class="tools other-tools" aria-label="Tools">
    <button aria-pressed={game.shows_chalk} on.click={game.toggle_chalk()}>
      <Icon name={icons.pencil}/>"Chalk hint"
    </button>
    <button aria-pressed={game.phase == :watching} on.click={lesson.toggle()}>
      <Icon name={icons.eye}/>"Show me"
    </button>
    <button on.click={saved.toggle_sound()}>
      if saved.is_muted {
        <Icon name={icons.volume_x}/>"Sound off"
      } else {
        <Icon name={icons.volume_2}/>"Sound on"
      }
    </button>
    <button on.click={on.help()}><Icon name={icons.book_open}/>"How to play"</button>
  </section>
}

// A browser sends no click for a finger while another is steering, so this follows the pointer.
view UndoButton() {
  var pressed_by: Int? = none

  fn lift(event: PointerEvent) {
    if @pressed_by != event.id { return }
    @pressed_by = none
    if 0.0 <= event.x <= event.width and 0.0 <= event.y <= event.height { game.undo() }
  }

  <button
    class="undo"
    disabled={not game.can_undo}
    on.pointerdown={if event.button == 0 and game.can_undo { @pressed_by = event.id }}
    on.pointerup={lift(event)}
    on.pointerleave={if @pressed_by == event.id { @pressed_by = none }}
    // A click from the keyboard or a screen reader comes with no pointer.
    on.click={if event.click_count == 0 { game.undo() }}
    // The focus stays where it is, since a button that's dimmed may not pass on the steering keys.
    on.mousedown.prevent={}
  >
    <Icon name={icons.undo_2}/>"Undo"
  </button>
}
