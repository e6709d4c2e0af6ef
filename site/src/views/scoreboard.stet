// How the run is going, and the buttons that control it.
import icons { Icon }
import ../game
import ../picture/diamonds { Swatch }
import ../rules/clock { stopwatch }
import ../saved

pub view Scoreboard() {
  live coat = game.race.run.coat

  <section class="scoreboard" aria-label="Score">
    <h2><bdi>{game.title}</bdi></h2>
    <p class="clock" role="timer">{stopwatch(game.race.run.ticks)}</p>
    <dl>
      <div><dt>"Astray"</dt><dd id="astray">"{@coat.astray_count()}"</dd></div>
      <div><dt>"Shoves"</dt><dd id="shoves">"{game.race.run.shoves}"</dd></div>
      <div><dt>"Par"</dt><dd id="par">"{game.course.par()}"</dd></div>
    </dl>
  </section>
}

pub view Goal() {
  live wanted = game.race.run.coat.wanted

  <section class="goal">
    <Swatch pattern={@wanted} role="img" aria-label="The finished pattern"/>
    <div>
      <h3>"The pattern"</h3>
      <p>"A diamond that's astray wears a patch of the color that belongs there."</p>
    </div>
  </section>
}

pub view Tools(on.help) {
  <section class="tools" aria-label="Tools">
    <button class="undo" disabled={not game.can_undo} on.click={game.undo()}>
      <Icon name={icons.undo_2}/>"Undo"
    </button>
    <button on.click={game.restart()}><Icon name={icons.rotate_ccw}/>"Restart"</button>
    <button disabled={game.phase is not :skating | :paused} on.click={game.toggle_pause()}>
      if game.phase == :paused {
        <Icon name={icons.play}/>"Resume"
      } else {
        <Icon name={icons.pause}/>"Pause"
      }
    </button>
    <button aria-pressed={game.shows_chalk} on.click={game.toggle_chalk()}>
      <Icon name={icons.pencil}/>"Chalk hint"
    </button>
    <button aria-pressed={game.phase == :watching} on.click={game.toggle_watching()}>
      <Icon name={icons.eye}/>"Show me"
    </button>
    <button on.click={saved.toggle_sound()}>
      if saved.is_muted {
        <Icon name={icons.volume_x}/>"Sound off"
      } else {
        <Icon name={icons.volume_2}/>"Sound on"
      }
    </button>
    <button on.click={on.help()}><Icon name={icons.book_open}/>"How to play"</button>
  </section>
}
