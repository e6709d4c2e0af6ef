// What's kept in the browser between visits.
import storage
import ./rules/course { Course }
import ./rules/records { Record, Records }

live records_slot = storage.slot("harlequin.records", Records())
live mute_slot = storage.slot("harlequin.is_muted", false)

pub live records = @records_slot.value
pub live is_muted = @mute_slot.value

pub fn toggle_sound() { @mute_slot.set(not @is_muted) }

pub fn add_run(course: Course, run: Record, today: u32) {
  @records_slot.change(it => it.enter(course, run, today))
}
