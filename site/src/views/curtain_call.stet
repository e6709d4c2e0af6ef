// The card that comes up when a coat is mended. It isn't a dialog, which would hide the coat.
import ../chosen
import ../game
import ../ghosts { Rival }
import ../links
import ../rules/clock { stopwatch }

// The card takes the focus, and not one of its buttons, since Space may still be held as a brake.
pub view CurtainCall() {
  live ticks = game.race.run.ticks

  <section class="curtain-call" aria-label="Result" tabindex="-1" autofocus>
    <h2>"Mended in {stopwatch(@ticks)}"</h2>
    if game.is_new_best { <span class="new-best">"New best"</span> }
    <ul class="feats">
      <Feat is_earned={true} label="Mended"/>
      <Feat
        is_earned={game.feats.made_par}
        label="Par of {chosen.course.par().with_noun("shove", "shoves")}"
      />
      if ghosts.tailor_ticks is some(to_beat) {
        <Feat is_earned={game.feats.beat_tailor} label="Under the Tailor's {stopwatch(to_beat)}"/>
      }
    </ul>
    if game.race.ghost is some(ghost) {
      <p>{verdict(game.rival, ghost.final_ticks - @ticks)}</p>
    }
    <footer>
      <button on.click={game.restart_against(:last)}>"Race this run"</button>
      if links.can_challenge {
        <button on.click={links.copy_challenge()}>"Copy a challenge"</button>
      }
      if chosen.coat.next() is some(next) {
        <button class="primary" on.click={game.choose(next)}>"Next coat"</button>
      }
    </footer>
  </section>
}

view Feat(is_earned: Bool, label: Str) {
  <li class.earned={is_earned}>
    if is_earned { "★ {label}" } else { "☆ {label}" }
  </li>
}

fn verdict(rival: Rival, lead: Int) -> Text {
  if lead > 0 { return "You beat {rival.mention} by {stopwatch(lead)}." }
  if lead < 0 {
    return "You finished {stopwatch(-lead)} behind {rival.mention}."
  }

  "It's a dead heat with {rival.mention}."
}

expect verdict(:tailor, 0) == "It's a dead heat with the Tailor."
