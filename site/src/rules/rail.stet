// The rail is the part of the wardrobe where sewn coats hang. These are its rules, and
// ../hung_coats.stet keeps it in the browser.
import json { Json }
import ./course { Course }
import ./named { Name, Named }
import ./sewn { Sewn }

pub const most_hung = 12

// What's saved under a coat's key. Coats hang in the order of their places.
pub data Tag { name: Name, place: u32 }
pub Tag is Json { is_saved = true }

pub data Entry { key: Text, text: Text }

pub data Hung { sewn: Sewn, tag: Tag }

pub type Refusal = full | unsaved

// `unread` has the entries that can't be read.
pub type Rail { pub readonly coats: List<Hung>, pub readonly unread: List<Entry> }

pub fn Rail.new(entries: [Entry]) -> Rail {
  // Whatever has become of the others, each coat that can be read is there.
  claim is_permutation(result.coats, entries.filter_map(entry => entry.hung()))
  claim result.unread == entries.filter(entry => entry.hung() is none)
  claim every at in 1..result.coats.size {
    result.coats[at - 1].tag.place <= result.coats[at].tag.place
  }

  var coats = List<Hung>(), unread = List<Entry>()
  for entry in entries {
    if entry.hung() is some(hung) { coats.push(hung) } else { unread.push(entry) }
  }

  coats.sort_by(hung => hung.tag.place)
  Rail { coats, unread }
}

pub fn Rail.find(self, sewn: Sewn) -> Named? {
  claim (result is none) == @coats.all(hung => hung.sewn != sewn)

  @coats.first_where(hung => hung.sewn == sewn)?.named()
}

// The tag to save in order to hang a coat, or none if it's already hung.
pub fn Rail.tag_for(self, coat: Named) -> Tag? fails Refusal {
  spec is_new = @coats.all(hung => hung.sewn != coat.sewn)
  claim (fails :full) == (is_new and @coats.size >= 12)

  // A coat that's hung is never saved over, so it keeps its name and its place.
  claim if not is_new { succeeds and result is none }

  // A new one goes after all the others.
  claim if is_new and succeeds {
    result is some(tag) and tag.name == coat.name and @coats.all(hung => hung.tag.place < tag.place)
  }

  claim if fails :unsaved { @coats.any(hung => hung.tag.place == u32.max_value()) }

  if @find(coat.sewn) is not none { return none }
  if @coats.size >= most_hung { fail Refusal.full }
  last = @coats.map(hung => hung.tag.place).max() else 0
  Tag { name: coat.name, place: last.checked_add(1) else fail Refusal.unsaved }
}

pub fn Hung.named(self) -> Named { Named { sewn: @sewn, name: @tag.name } }

fn Entry.hung(self) -> Hung? {
  :sewn(sewn) = try Course.from_key(@key) else return none
  Hung { sewn, tag: try json.try_decode<Tag>(@text) }
}
