// The diamonds of a coat. Their colors are in cloth.css.
import ../rules/cloth { Color }
import ../rules/coat { Coat }
import ../rules/pattern { Pattern }
import ../rules/rink { Rink }
import ../rules/vector { Vector }
import ./shapes

// Silk catches the light in bands, and velvet glows softly from the middle.
pub view Dyes() {
  for color in Color.all {
    if color.fabric == :silk {
      <linearGradient id="dye-{color.name}" class="dye {color.name}" x2="1" y2="0.7">
        <stop offset="0.15" class="shade"/>
        <stop offset="0.34" class="base"/>
        <stop offset="0.42" class="shine"/>
        <stop offset="0.54" class="base"/>
        <stop offset="0.7" class="shade"/>
        <stop offset="0.82" class="base"/>
      </linearGradient>
    } else {
      <radialGradient id="dye-{color.name}" class="dye {color.name}" cy="0.45">
        <stop offset="0" class="shine"/>
        <stop offset="0.5" class="base"/>
        <stop offset="1" class="shade"/>
      </radialGradient>
    }
  }
}

// The lining is quilted, along lines that carry on from the diamonds' edges.
pub view Quilting(id: Literal, rink: Rink) {
  live (wide, tall) = (rink.half_width, rink.half_height)

  <pattern id={id} y={@tall} width={@wide * 2.0} height={@tall * 2.0} patternUnits="userSpaceOnUse">
    <path class="quilting" d={shapes.diamond(rink, 1.0)} transform="translate({@wide} {@tall})"/>
  </pattern>
  <rect x="-22" y="-22" width="644" height="644" rx="22" fill="url(#{id})"/>
}

// A diamond that's in its place is stitched down. One that's astray has a patch pinned to it, of
// the color that belongs there.
pub view Diamonds(coat: Coat, rink: Rink) {
  <g class="diamonds">
    for index, spot in coat.worn.spots key index {
      (worn, wanted) = (coat.worn.colors[index], coat.wanted.colors[index])
      <Diamond color={worn} rink={rink} at={rink.center(spot)}>
        if worn == wanted {
          <path class="stitches" d={shapes.diamond(rink, 0.84)}/>
          <path
            class="glimmer"
            d={shapes.diamond(rink, 1.0)}
            style.animation-delay="{(Int(spot.column) + spot.row) * 45}ms"
          />
        } else {
          <g class="patch {wanted.name}" data-color={wanted.name}>
            <path d={shapes.diamond(rink, 0.44)}/>
            <Emblem color={wanted} size={rink.half_width / 70.0}/>
          </g>
        }
      </Diamond>
    }
  </g>
}

pub view Diamond(color: Color, rink: Rink, at: Vector, children: view()) {
  <g class="diamond {color.name}" data-color={color.name} transform={shapes.moved_to(at)}>
    <path class="cloth" d={shapes.diamond(rink, 1.0)}/>
    <Emblem color={color} size={rink.half_width / 60.0}/>
    children()
  </g>
}

view Emblem(color: Color, size: F64) {
  <path class="emblem" d={shapes.emblem(color)} transform="scale({size.to_fixed(2)})"/>
}

// A small, flat picture of a whole pattern.
pub view Swatch(pattern: Pattern, ...svg) {
  live rink = Rink.for_pattern(pattern)

  <svg class="swatch" viewBox="-20 -20 640 640" ...>
    for index, spot in pattern.spots key index {
      color = pattern.colors[index]
      <path
        class={color.name}
        d={shapes.diamond(@rink, 0.96)}
        transform={shapes.moved_to(@rink.center(spot))}
      />
    }
  </svg>
}
