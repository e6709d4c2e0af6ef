// The loose button, and what it leaves behind it.
import ../rules/shift { Way }
import ../rules/thread { Thread }
import ../rules/vector { Vector }
import ./shapes

pub view Button(at: Vector, ...g) {
  // It spins as it travels, as if it were rolling.
  live spin = (at.x + at.y * 0.6).to_fixed(0)

  <g transform={shapes.moved_to(at)} ...>
    <circle class="button-shadow" cx="3" cy="6" r="24"/>
    <circle class="button-rim" r="22"/>
    <circle class="button-dish" r="15.5"/>
    <g transform="rotate({@spin})">
      <path class="button-holes" d="M -6 -6 h 0.1 M 6 -6 h 0.1 M -6 6 h 0.1 M 6 6 h 0.1"/>
      <path class="button-thread" d="M -6 -6 L 6 6 M 6 -6 L -6 6"/>
    </g>
    <path class="button-glint" d="M -17 -7 A 18.5 18.5 0 0 1 -3 -18"/>
  </g>
}

pub view LooseThread(thread: Thread) {
  live line = shapes.line(thread.points.map(kinked))

  <path class="thread under" d={@line}/>
  <path class="thread" d={@line}/>
}

// A thread that's pulled dead straight would look like a needle.
fn kinked(point: Vector) -> Vector {
  point + Vector { x: (point.y / 9.0).sin(), y: (point.x / 9.0).cos() } * 3.5
}

// A fan of lint that flies up where the edge bites.
pub view Sparks(at: Vector, way: Way) {
  live degrees = F64(way.down).atan2(F64(way.across)).to_degrees()

  <g transform={shapes.moved_to(at)}>
    for ray in -4..=4 {
      <path
        class="spark"
        transform="rotate({@degrees + 180.0 + F64(ray) * 27.0})"
        d="M 20 0 h {70 - ray.abs() % 2 * 25}"
      />
    }
  </g>
}
