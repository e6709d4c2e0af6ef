// What's kept in the browser between visits.
import storage
import widgets/toasts
import ./hung_coats
import ./rules/clock { stopwatch }
import ./rules/course { Course }
import ./rules/records { Record, Records }
import ./rules/records_text { read_whole, readable_records }

const records_key = "harlequin.records"

// The slot holds the records that it last read whole, or was last asked to save. It sets a damaged
// text aside at the next save. Its own notice of a failed save would cover the buttons, and only
// comes once.
live records_slot = storage.slot(records_key, Records(), from_text: read_whole, shows_notice: false)

// The slot reads nothing from a damaged text, and no other tab's save while it has an unsaved best.
// So the text is also followed as it stands.
var stored_text = read_stored_text()
live other_tabs = storage.watch(records_key, on.outside_change: @stored_text = read_stored_text())

// The true records, which are all that the rest of the page sees.
pub live records = if @records_slot.is_unreadable { held_and_stored() } else { @records_slot.value }

live mute_slot = storage.slot("harlequin.is_muted", false, shows_notice: false)

pub live is_muted = @mute_slot.value

pub fn toggle_sound() {
  @mute_slot.set(not @is_muted)
  if @mute_slot.has_failed { warn_of_unsaved("The sound setting") }
}

pub fn add_run(course: Course, run: Record, today: u32) {
  // A tab that was frozen may not have heard of the latest text.
  @records_slot.read_again()
  @stored_text = read_stored_text()

  var all = held_and_stored()
  all.enter(course, run, today, hung_coats.hung_keys())
  @records_slot.set(all)
  if @records_slot.has_failed { warn_of_unsaved("Your run of {stopwatch(run.ticks)}") }
}

fn held_and_stored() -> Records {
  @records_slot.value.joined_with(readable_records(@stored_text))
}

fn read_stored_text() -> Text { Storage.get(:local, records_key) else "" }

fn warn_of_unsaved(what: Str) {
  toasts.show("{what} couldn't be saved on this device.", kind: :warning, duration: 10s)
}

task mention_damage {
  if not @records_slot.is_unreadable { return }
  toasts.show(
    "Some of your saved records couldn't be read, so their coats show as unmended.",
    kind: :warning,
    duration: 10s,
  )
}
