// Whose ghost is being raced, and how it's getting on.
import icons { Icon }
import ../chosen
import ../game
import ../ghosts { Rival }
import ../links
import ../picture/diamonds { Swatch }
import ../rules/clock { stopwatch }
import ../rules/race { Ghost }
import ../saved

pub view Rivals() {
  <section class="rivals">
    <h3 id="rivals-title">"Race a ghost"</h3>
    <div class="choices" role="group" aria-labelledby="rivals-title">
      for rival in Rival.all {
        if rival != :nobody and ghosts.tape_of(rival) is none { continue }
        <button
          class="small"
          aria-pressed={rival == game.rival}
          on.click={game.carry_on_against(rival)}
        >
          {rival.label}
        </button>
      }
    </div>
    if game.race.ghost is some(ghost) { <GhostProgress ghost={ghost}/> }
    if saved.records.get(chosen.course) is not none {
      <button class="small" on.click={links.copy_best()}>
        <Icon name={icons.link}/>"Copy my best"
      </button>
    }
  </section>
}

view GhostProgress(ghost: Ghost) {
  live coat = ghost.run.coat

  <div class="ghost-progress">
    <Swatch pattern={@coat.worn} role="img" aria-label="The ghost's coat"/>
    <p>
      <strong>"{stopwatch(ghost.final_ticks)} to beat"</strong>
      <span>
        if @coat.is_mended() {
          "Its coat is mended"
        } else {
          "{@coat.astray_count()} astray on its coat"
        }
      </span>
    </p>
  </div>
}
