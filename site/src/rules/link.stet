// What follows the # in a link.
import codec
import ./challenge { Challenge }
import ./choice { Choice }
import ./named { Name, Named }
import ./sewn { Sewn }

const coat_marker = "coat="
const ghost_marker = "ghost="

// A challenge has a name just when it's on a sewn coat.
pub type Link = coat(Named) | ghost(Challenge, Name?)

pub type Broken = coat | ghost

// A name comes first, since nothing could tell that one at the end had been cut short.
pub fn Link.text(self) -> Text {
  match self {
    :coat(named) => "{coat_marker}{written(named.name)}.{named.sewn.text()}"
    :ghost(challenge, some(name)) => "{ghost_marker}{written(name)}.{challenge.text()}"
    :ghost(challenge, none) => "{ghost_marker}{challenge.text()}"
  }
}

// The coat that a link leads to.
pub fn Link.choice(self) -> Choice {
  match self {
    :coat(named) => :sewn(named)
    :ghost(sent, name) => match sent.course {
      :wardrobe(design) => :wardrobe(design)
      :daily(day) => :daily(day)
      :sewn(sewn) => :sewn(Named { sewn, name: name else panic("a sewn coat's link has a name") })
    }
  }
}

// It's none for a text that isn't meant as a link at all.
pub fn Link.from_text(text: Str) -> Link? fails Broken {
  if text.is_empty() { return none }
  if text.strip_prefix(coat_marker) is some(rest) { return read_coat(rest) else fail Broken.coat }
  if text.strip_prefix(ghost_marker) is some(rest) {
    return read_ghost(rest) else fail Broken.ghost
  }

  if coat_marker.starts_with(text) { fail Broken.coat }
  if ghost_marker.starts_with(text) { fail Broken.ghost }
  none
}

fn read_coat(text: Str) -> Link? {
  (name, sewn) = text.cut('.')
  :coat(Named { name: try read_name(name), sewn: try Sewn.from_text(try sewn) })
}

fn read_ghost(text: Str) -> Link? {
  claim if result is some(:ghost(sent, name)) { (sent.course is :sewn(_)) == (name is not none) }

  (before, after) = text.cut('.')
  name: Name? = if after is none { none } else { try read_name(before) }
  challenge = try Challenge.from_text(after else before)
  if (challenge.course is :sewn(_)) != (name is not none) { return none }
  :ghost(challenge, name)
}

// This leaves nothing for a browser or a chat to escape, or to take for the end of the link.
fn written(name: Name) -> Text { codec.base64_url(name) }

fn read_name(text: Str) -> Name? {
  bytes = try codec.from_base64_exact(text, codec.base64_url_safe)
  Name.of(Text(try bytes.utf8()))
}
