// Sending a run or a coat to a friend, and taking up one that a friend has sent.
import browser
import router
import widgets/toasts
import ./chosen
import ./game
import ./ghosts
import ./rules/challenge { Challenge, Flaw }
import ./rules/course { Course }
import ./rules/link { Broken, Link }
import ./rules/named { Named }
import ./saved

const slash = ascii_set("/")

// A link's coat and run go after the #, so they're never sent to a server.
live sent_text = router.fragment()

// The coat that was on the stage once the link in the address had been read.
var linked_course: Course? = none

live own_challenge = Challenge.from_race(chosen.course, game.race)

pub live can_challenge = @own_challenge is not none

pub action copy_challenge() {
  skip if running

  await copy_link(:ghost(@own_challenge else return, chosen.sewn_coat?.name))
}

pub action copy_best() {
  skip if running

  best = saved.records.get(chosen.course) else return
  challenge = Challenge.from_saved(chosen.course, best.tape) catch flaw {
    toasts.show(explanation(flaw), kind: :error)
    return
  }

  await copy_link(:ghost(challenge, chosen.sewn_coat?.name))
}

pub action copy_coat(coat: Named) {
  skip if running

  await copy_link(:coat(coat))
}

table explanation(flaw: Flaw) -> Str {
  :too_long      => "That run is too long to send, since it took over half an hour."
  :does_not_mend => "That saved run doesn't mend the coat, so it can't be sent."
}

table confirmation(link: Link) -> Str {
  :coat(_)     => "Link copied. Whoever opens it can play this coat."
  :ghost(_, _) => "Link copied. Whoever opens it races your ghost."
}

table complaint(broken: Broken) -> Str {
  :coat  => "That link's coat can't be opened. It may have been cut short."
  :ghost => "That link's ghost doesn't finish its run. It may have been cut short."
}

fn copy_link(link: Link) {
  if await Clipboard.write("{window.origin}{bare_address()}#{link.text()}") {
    toasts.show(confirmation(link), kind: :success)
  } else {
    toasts.show("This browser wouldn't copy the link.", kind: :error)
  }
}

task take_up_link {
  restart on @sent_text

  found = Link.from_text(@sent_text) catch broken {
    toasts.show(complaint(broken), kind: :error)
    none
  }

  if found is some(link) {
    ghosts.set_friend_from(link)
    game.choose(link.choice())
  }

  @linked_course = if @sent_text.is_empty() { none } else { chosen.course }
}

// Otherwise a reload would go back to the link's coat.
task drop_link {
  run while @linked_course is some(linked) and linked != chosen.course

  router.replace(Href.on_this_site(bare_address()) else panic("the page is on its own site"))
}

// The page's address without its link. A browser keeps extra slashes at its start, and backslashes
// in its query, but an Href refuses both, since they could name another site.
fn bare_address() -> Text {
  address = Window.address()
  (path_and_query, _) = address.cut('#')
  "/{path_and_query[address.bytes.skip(0, slash)..].replace("\\", "%5C")}"
}
