// What's kept in the browser between visits.
import storage
import widgets/toasts
import ./hangers
import ./rules/clock { stopwatch }
import ./rules/course { Course }
import ./rules/records { Record, Records }

const records_key = "harlequin.records"

// This refuses a text with any damage, and keeps that text aside at the next save. A slot's own
// notice of a failed save would cover the buttons, and only comes once.
live records_slot =
  storage.slot(records_key, Records(), from_text: Records.from_text, shows_notice: false)

// This is only read, for the good records in a text that the other slot hasn't taken.
live text_slot = storage.slot(records_key, "", from_text: as_written)

live damaged_text = if @records_slot.is_unreadable { @text_slot.value } else { "" }

live mute_slot = storage.slot("harlequin.is_muted", false, shows_notice: false)

pub live records = @records_slot.value.with_salvage(@damaged_text)
pub live is_muted = @mute_slot.value

pub fn toggle_sound() {
  @mute_slot.set(not @is_muted)
  if @mute_slot.has_failed { warn_of_unsaved("The sound setting") }
}

pub fn add_run(course: Course, run: Record, today: u32) {
  // A tab that was frozen may not have heard of the latest text.
  @records_slot.read_again()
  @text_slot.read_again()

  // While the slot has an unsaved best, it takes no other tab's save, and won't `change` over one.
  if @records_slot.has_failed { @records_slot.set(@records.with_salvage(@text_slot.value)) }
  (damaged, hung) = (@damaged_text, hangers.hung_keys())
  @records_slot.change(it => {
    it = it.with_salvage(damaged)
    it.enter(course, run, today, hung)
  })

  if @records_slot.has_failed { warn_of_unsaved("Your run of {stopwatch(run.ticks)}") }
}

fn warn_of_unsaved(what: Str) {
  toasts.show("{what} couldn't be saved on this device.", kind: :warning, duration: 10s)
}

task mention_damage {
  if not @records_slot.is_unreadable { return }
  toasts.show(
    "Some of your saved records couldn't be read, so their coats show as unmended.",
    kind: :warning,
    duration: 10s,
  )
}

fn as_written(text: Str) -> Text? { Text(text) }
