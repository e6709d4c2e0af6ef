// The line under the stage that says what to do next, and the pedal beside it.
import ../chosen
import ../controls
import ../game

pub view Prompter() {
  <div class="prompter" class.over={game.phase == :finished}>
    <p role="status">
      match game.phase {
        :ready => {
          <strong>{chosen.course.note()}</strong>
          <span class="with-keys">"Skate with the arrow keys, two for a diagonal, or drag."</span>
          <span class="with-touch">"Drag anywhere on the stage to skate."</span>
        }
        :skating => <Coaching/>
        :paused => {
          <strong>"Paused"</strong>
          <span>"Steer to carry on."</span>
        }
        :watching => {
          <strong>"The Tailor is showing how it's done."</strong>
          <span>"Steer to start a run of your own."</span>
        }
        :finished => {}
      }
    </p>
    <button
      class="pedal"
      tabindex="-1"
      on.pointerdown={controls.press_brake(:pointer(event.id))}
      on.pointerup={controls.release_brake(:pointer(event.id))}
      on.pointerleave={controls.release_brake(:pointer(event.id))}
      on.pointercancel={controls.release_brake(:pointer(event.id))}
      on.contextmenu.prevent={}
    >
      "Dig in"
    </button>
  </div>
}

view Coaching() {
  if game.was_too_slow {
    <strong>"Too slow to bite."</strong>
    <span>"Pick up speed until a strip lights up, and then dig in."</span>
  } else {
    <strong>
      if game.shows_chalk {
        "Skate along the chalk arrows, and dig in."
      } else {
        "Dig in to shove the strip that lights up."
      }
    </strong>
    <span class="with-keys">"Press Space, click, or turn back sharply."</span>
    <span class="with-touch">"Tap, or turn back sharply."</span>
  }
}
