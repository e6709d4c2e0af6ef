// The loose button.
import ../rules/vector { Vector }
import ./shapes

pub view Button(at: Vector, ...g) {
  // It spins as it travels, as if it were rolling.
  live spin = (at.x + at.y * 0.6).to_fixed(0)

  <g transform={shapes.moved_to(at)} ...>
    <circle class="button-shadow" cx="3" cy="6" r="24"/>
    <circle class="button-rim" r="22"/>
    <circle class="button-dish" r="15.5"/>
    <g transform="rotate({@spin})">
      <path class="button-holes" d="M -6 -6 h 0.1 M 6 -6 h 0.1 M -6 6 h 0.1 M 6 6 h 0.1"/>
      <path class="button-thread" d="M -6 -6 L 6 6 M 6 -6 L -6 6"/>
    </g>
    <path class="button-glint" d="M -17 -7 A 18.5 18.5 0 0 1 -3 -18"/>
  </g>
}
