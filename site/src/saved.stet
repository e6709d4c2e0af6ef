// What's kept in the browser between visits.
import storage
import ./rules/course { Course }
import ./rules/records { Record, Records }

const days_kept = 30

live slot = storage.slot("harlequin.records", Records())

pub live records = @slot.value

pub fn add_run(course: Course, run: Record, today: Int) {
  @slot.change(it => {
    it.forget_days_before(today - days_kept)
    it.add(course, run)
  })
}
