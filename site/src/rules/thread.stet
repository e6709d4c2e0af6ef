// The loose end of thread that the button trails. It's only for show.
import ./vector { Vector }

const link_length = 9.0
const link_count = 16

// The points run from the button to the free end.
pub type Thread { pub readonly points: List<Vector> }

// It starts as a curl beside the button.
pub fn Thread.new(button: Vector) -> Thread {
  points = List.filled_by(link_count, link => {
    button + Vector { x: F64(link) * -7.0, y: (F64(link) * 0.6).sin() * -9.0 }
  })

  Thread { points }
}

// Each point is pulled after the one before it, if that has moved far enough to take up the slack.
pub fn Thread.drag_to(edit self, button: Vector) {
  var leader = button
  @points[0] = button
  for edit point in @points[1..] {
    point = leader + (point - leader).limited_to(link_length)
    leader = point
  }
}

test "the thread follows the button, and never stretches" {
  var thread = Thread(Vector {})
  thread.drag_to(Vector { x: 500.0 })
  expect thread.points[0] == Vector { x: 500.0 }
  expect thread.points[link_count - 1].x.is_near(500.0 - 15.0 * link_length, 0.1)
}
