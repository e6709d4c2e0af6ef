// Sending a run to a friend, and taking up one that a friend has sent.
import browser
import router
import widgets/toasts
import ./game
import ./rules/challenge { Challenge, Flaw }
import ./rules/course { Course }
import ./saved

const marker = "ghost="

// The run goes after the #, so it's never sent to a server.
live sent_text = router.fragment().strip_prefix(marker).map(text => Text(text))

// The coat that was on the stage once the link in the address had been read.
var linked_course: Course? = none

live own_challenge = Challenge.from_race(game.course, game.race)

pub live can_challenge = @own_challenge is not none

pub action copy_challenge() {
  skip if running

  await copy_link(@own_challenge else return)
}

pub action copy_best() {
  skip if running

  best = saved.records.get(game.course) else return
  challenge = Challenge.from_saved(game.course, best.tape) catch flaw {
    toasts.show(explanation(flaw), kind: :error)
    return
  }

  await copy_link(challenge)
}

table explanation(flaw: Flaw) -> Str {
  :too_long      => "That run is too long to send, since it took over half an hour."
  :does_not_mend => "That saved run doesn't mend the coat, so it can't be sent."
}

fn copy_link(challenge: Challenge) {
  if await Clipboard.write("{window.origin}{bare_address()}#{marker}{challenge.text()}") {
    toasts.show("Link copied. Whoever opens it races your ghost.", kind: :success)
  } else {
    toasts.show("This browser wouldn't copy the link.", kind: :error)
  }
}

task take_up_challenge {
  restart on @sent_text

  @linked_course = none
  text = @sent_text else return
  if Challenge.from_text(text) is some(challenge) {
    game.accept(challenge)
  } else {
    toasts.show(
      "That link's ghost doesn't finish its run. It may have been cut short.",
      kind: :error,
    )
  }

  @linked_course = game.course
}

// Otherwise a reload would go back to the link's coat.
task drop_link {
  run while @linked_course is some(linked) and linked != game.course

  router.replace(Href.on_this_site(bare_address()) else panic("the page is on its own site"))
}

fn bare_address() -> Text { Text(Window.address().cut('#').0) }
