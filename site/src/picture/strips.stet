// A strip as it slides, and the marks that are drawn along one.
import ../rules/pattern { Pattern, places_in }
import ../rules/rink { Rink }
import ../rules/shift { Shift }
import ../rules/vector { Vector }
import ./diamonds { Diamond }
import ./shapes

// This covers the strip's diamonds while they move. The one at the far end slips under the lining,
// round the back of the coat, and comes out at the near end.
pub view SlidingStrip(pattern: Pattern, rink: Rink, shift: Shift, offset: F64) {
  live places = places_in(pattern.spots, shift.strip)
  live edge = outline(pattern, rink, shift)
  live top = rink.center(pattern.spots[@places[0]])
  live stride_down = rink.stride(Shift { ..shift, is_downward: true }.way())

  <clipPath id="strip-window"><path d={@edge}/></clipPath>
  <g clip-path="url(#strip-window)">
    <g class="sliding" transform={shapes.moved_to(rink.stride(shift.way()) * offset)}>
      // There are two spare diamonds at each end, since the strip runs a little past the first.
      for step in -2..@places.size + 2 {
        color = pattern.colors[@places[step.floor_mod(@places.size)]]
        <Diamond color={color} rink={rink} at={@top + @stride_down * F64(step)}></Diamond>
      }
    </g>
  </g>
  <path class="torn-seam" d={@edge}/>
}

// An outline round a strip, with an arrowhead pointing its way on each seam that crosses it.
pub view StripMark(pattern: Pattern, rink: Rink, shift: Shift, ...g) {
  live edge = outline(pattern, rink, shift)
  live arrows = arrowheads(pattern, rink, shift)

  <g data-way={shift.way().name} ...>
    <path class="under" d="{@edge} {@arrows}"/>
    <path class="edge" d={@edge}/>
    <path class="arrows" d={@arrows}/>
  </g>
}

fn outline(pattern: Pattern, rink: Rink, shift: Shift) -> Text {
  (top, bottom) = rink.ends(pattern, Shift { ..shift, is_downward: true })
  side = Vector {
    x: if shift.strip.slant == :falling { rink.half_width } else { -rink.half_width },
  }

  tip = Vector { y: rink.half_height }
  "{shapes.line([top - side, top - tip, bottom + side, bottom + tip])} Z"
}

fn arrowheads(pattern: Pattern, rink: Rink, shift: Shift) -> Text {
  stride = rink.stride(shift.way())
  ahead = stride.with_length(8.0)
  aside = Vector { x: -ahead.y, y: ahead.x } * 1.7
  places_in(pattern.spots, shift.strip)
    .map(place => {
      seam = rink.center(pattern.spots[place]) + stride * 0.5
      shapes.line([seam - ahead + aside, seam + ahead, seam - ahead - aside])
    })
    .join(" ")
}
