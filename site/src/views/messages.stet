// The pile of messages. styles/screens.css puts it where it can't cover a run's buttons.
import browser
import widgets/toasts
import ../sewing

// On an upright phone, these are the most pixels that the pile takes, and those that it leaves
// between the buttons and the foot of the screen.
const tallest_pile = 180.0
const clearance = 10.0

// Whether the buttons have scrolled far enough up for that pile to fit under them.
var is_scrolled = false

task follow_scrolling {
  loop {
    await Window.wait_for(["scroll"])
    @is_scrolled = window.scroll_y > tallest_pile + clearance
  }
}

pub view Messages() {
  <toasts.ToastList
    class.scrolled={@is_scrolled}
    class.sewing={sewing.is_in_workshop}
    style.--tallest-pile="{tallest_pile}px"
  />
}
