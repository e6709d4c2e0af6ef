// The wardrobe's sewn coats, as they're kept in the browser. Each has a key of its own, so that one
// tab can't save over another's coat, and damage to one can't reach the rest.
import json
import storage
import widgets/toasts
import ./rules/course { Course }
import ./rules/named { Named }
import ./rules/rail { Entry, Rail, Refusal, most_hung }
import ./rules/sewn { Sewn }

const prefix = "harlequin.coat."
const set_aside_suffix = ".unread"

pub var rail = read_rail()

live other_tabs = storage.watch(prefix, on.outside_change: read_again())

// The courses' keys as they're saved now, since a tab that was frozen may not have heard of a coat.
pub fn hung_keys() -> List<Text> {
  Storage.keys(:local)
    .filter(key => key.starts_with(prefix) and not key.ends_with(set_aside_suffix))
    .map(key => Text(key[prefix.size..]))
}

// Returns false if the coat was already hung.
pub fn hang(coat: Named) -> Bool fails Refusal {
  read_again()
  tag = @rail.tag_for(coat) else return false
  set_damage_aside()
  is_saved = Storage.set(:local, storage_key(Course.sewn(coat.sewn).key()), json.encode(tag))
  read_again()
  if not is_saved { fail Refusal.unsaved }
  true
}

// Returns false if the browser wouldn't let the coat go.
pub fn take_down(sewn: Sewn) -> Bool {
  is_gone = Storage.set(:local, storage_key(Course.sewn(sewn).key()), none)
  read_again()
  set_damage_aside()
  is_gone
}

pub fn explanation(refusal: Refusal) -> Text {
  match refusal {
    :full => "The wardrobe is full, with {most_hung} sewn coats. Take one down to make room."
    :unsaved => "This browser wouldn't save the coat. Copy its link to keep it."
  }
}

task mention_damage {
  if @rail.unread.is_empty() { return }
  toasts.show(
    "{@rail.unread.size.with_noun("saved coat", "saved coats")} couldn't be read. The rest of the wardrobe is safe.",
    kind: :warning,
    duration: 10s,
  )
}

fn storage_key(course_key: Str) -> Text { "{prefix}{course_key}" }

fn read_again() { @rail = read_rail() }

fn read_rail() -> Rail {
  Rail(hung_keys()
    .filter_map(key => Entry { key, text: try Storage.get(:local, storage_key(key)) }))
}

// A text that there's no room to copy stays where it is, and is mentioned again.
fn set_damage_aside() {
  for entry in @rail.unread {
    key = storage_key(entry.key)
    if Storage.set(:local, "{key}{set_aside_suffix}", entry.text) {
      _ = Storage.set(:local, key, none)
    }
  }
}
