// The card that comes up when a coat is mended. It isn't a dialog, which would hide the coat.
import ../game
import ../rules/clock { stopwatch }

// The card takes the focus, and not one of its buttons, since Space may still be held as a brake.
pub view CurtainCall() {
  <section class="curtain-call" aria-label="Result" tabindex="-1" autofocus>
    <h2>"Mended in {stopwatch(game.run.ticks)}"</h2>
    <footer>
      if game.course.next() is some(next) {
        <button class="primary" on.click={game.choose(next)}>"Next coat"</button>
      }
    </footer>
  </section>
}
