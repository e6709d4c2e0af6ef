// Paths and transforms, as SVG writes them.
import ../rules/cloth { Color }
import ../rules/rink { Rink }
import ../rules/vector { Vector }

pub fn point(at: Vector) -> Text { "{at.x.to_fixed(1)} {at.y.to_fixed(1)}" }

pub fn moved_to(at: Vector) -> Text { "translate({point(at)})" }

pub fn line(points: [Vector]) -> Text { "M {points.map(point).join(" L ")}" }

// A diamond round the origin, at a share of its full size.
pub fn diamond(rink: Rink, scale: F64) -> Text {
  (wide, tall) = ((rink.half_width * scale).to_fixed(1), (rink.half_height * scale).to_fixed(1))
  "M 0 -{tall} L {wide} 0 L 0 {tall} L -{wide} 0 Z"
}

// Each color has an emblem, for players who can't tell the colors apart. It's about 20 units wide.
pub table emblem(color: Color) -> Str {
  :gold     => "M 0 -12 L 3 -4 L 11 -4 L 5 2 L 7 10 L 0 5 L -7 10 L -5 2 L -11 -4 L -3 -4 Z"
  :pearl    => "M 0 -8 A 8 8 0 0 0 0 8 A 8 8 0 0 0 0 -8 M 0 -4 A 4 4 0 0 1 0 4 A 4 4 0 0 1 0 -4"
  :sky      => "M 0 -12 C 3 -6 8 -2 8 3 A 8 8 0 0 1 -8 3 C -8 -2 -3 -6 0 -12 Z"
  :crimson  => "M 0 10 C -17 -2 -7 -15 0 -5 C 7 -15 17 -2 0 10 Z"
  :midnight => "M 3 -10 A 10 10 0 1 0 9 6 A 9 9 0 0 1 3 -10 Z"
  :forest   => "M -3 -2 A 5 5 0 1 1 3 -2 A 5 5 0 1 1 1 4 L 3 11 H -3 L -1 4 A 5 5 0 1 1 -3 -2 Z"
}
