// The Harlequin, drawn round the rink, which runs from 0 to 600 both ways. His left and right sides
// are one drawing, mirrored.
import ../rules/cloth { Color }
import ../rules/vector { Vector }
import ./shapes

pub type Mood = glum | startled | delighted

const mirrored = "translate(600 0) scale(-1 1)"
const between_the_eyes = Vector { x: 300.0, y: -128.0 }

// Everything that's behind the diamonds. The sleeves and the hem take their colors from the coat.
// `id` names the sleeves' cloth, and has to be unique on the page.
pub view Body(id: Literal, silk: Color, velvet: Color, is_cheering: Bool) {
  <pattern id={id} width="48" height="64" patternUnits="userSpaceOnUse" x="12">
    <rect class="motley {velvet.name}" width="48" height="64"/>
    <path class="motley {silk.name}" d="M 24 0 L 48 32 L 24 64 L 0 32 Z"/>
  </pattern>
  <Arm motley={id} is_cheering={is_cheering}/>
  <g transform={mirrored}><Arm motley={id} is_cheering={is_cheering}/></g>
  for dag in 0..11 {
    color = if dag % 2 == 0 { velvet } else { silk }
    <g transform="translate({dag * 70 - 50} 640)">
      <path class="motley dag {color.name}" d="M -35 0 H 35 L 0 44 Z"/>
      <Bell y={50}/>
    </g>
  }
  <path
    class="coat"
    d="M 300 -70 Q 120 -66 10 -48 Q -44 -38 -44 20 C -40 300 -24 480 -86 644 H 686 C 624 480 640 300 644 20 Q 644 -38 590 -48 Q 480 -66 300 -70 Z"
  />
  <Epaulet silk={silk} velvet={velvet}/>
  <g transform={mirrored}><Epaulet silk={silk} velvet={velvet}/></g>
  <rect class="lining" x="-27" y="-27" width="654" height="654" rx="26"/>
  <rect class="piping" x="-27" y="-27" width="654" height="654" rx="26"/>
  <rect class="piping twist" x="-27" y="-27" width="654" height="654" rx="26"/>
}

view Epaulet(silk: Color, velvet: Color) {
  for petal in 0..4 {
    color = if petal % 2 == 0 { silk } else { velvet }
    <path
      class="motley dag {color.name}"
      transform="translate(4 -18) rotate({22 + petal * 23})"
      d="M 0 0 Q -34 60 0 116 Q 34 60 0 0 Z"
    />
  }
}

view Arm(motley: Literal, is_cheering: Bool) {
  live (sleeve, wrist) = if is_cheering {
    ("M 10 60 Q -96 50 -108 -20 L -114 -104", "translate(-113 -88) rotate(176) scale(0.85)")
  } else {
    (
      "M 10 16 Q -76 50 -116 190 Q -126 230 -116 262 L -96 330",
      "translate(-100 316) rotate(-16) scale(0.85)",
    )
  }

  <g class="arm" class.cheering={is_cheering}>
    <path class="sleeve-edge" d={@sleeve}/>
    <path class="sleeve" d={@sleeve} stroke="url(#{motley})"/>
    <path class="sleeve-shadow" d={@sleeve}/>
    <g transform={@wrist}>
      <path
        class="linen"
        d="M -26 20 C -44 50 -34 104 -4 106 C 18 108 26 90 26 72 C 44 80 54 60 40 46 L 26 20 Z M -16 76 L -14 102 M 4 78 V 105"
      />
      for fold in [-2, 2, -1, 1, 0] {
        <ellipse class="linen" cx={fold * 21} cy={18 - fold * fold * 2} rx="15" ry="22"/>
      }
    </g>
  </g>
}

// He keeps his eyes on the button.
pub view Head(silk: Color, velvet: Color, mood: Mood, watching: Vector) {
  <g class="head {mood.name}">
    for fold in [-6, 6, -5, 5, -4, 4, -3, 3, -2, 2, -1, 1, 0] {
      <ellipse
        class="linen"
        transform="translate({300 + fold * 23} {-50 - fold * fold * 2 / 3}) rotate({fold * -10})"
        rx="16"
        ry="27"
      />
    }
    <g class="nodding">
      <path
        class="face"
        d="M 238 -150 C 232 -90 266 -54 300 -54 C 334 -54 368 -90 362 -150 L 300 -172 Z"
      />
      <HalfHead color={velvet}/>
      <g transform={mirrored}><HalfHead color={silk}/></g>
      <path class="hatband" d="M 232 -152 Q 300 -176 368 -152"/>
      <g class="pupils" transform={shapes.moved_to((watching - between_the_eyes).with_length(5.0))}>
        <circle cx="273" cy="-125" r="5.5"/>
        <circle cx="327" cy="-125" r="5.5"/>
      </g>
      <path class="mouth" d={mouth(mood)}/>
    </g>
  </g>
}

view HalfHead(color: Color) {
  <path class="rouge" d="M 261 -104 l 7 10 l -7 10 l -7 -10 Z"/>
  <path class="mask" d="M 301 -140 Q 268 -154 226 -146 Q 234 -106 270 -106 Q 288 -106 301 -116 Z"/>
  <path class="eye" d="M 256 -128 Q 274 -144 289 -122 Q 268 -108 256 -128 Z"/>
  <path
    class="motley hat {color.name}"
    d="M 301 -164 V -186 C 270 -236 170 -238 136 -160 C 176 -190 216 -184 234 -152 Z"
  />
  <g transform="translate(134 0)"><Bell y={-150}/></g>
}

view Bell(y: Int) {
  <g class="bell">
    <circle cy={y} r="10"/>
    <path d="M 0 {y + 2} v 8 M -10 {y - 1} h 20"/>
  </g>
}

table mouth(mood: Mood) -> Str {
  :glum      => "M 283 -77 Q 300 -92 317 -77 Q 300 -83 283 -77 Z"
  :startled  => "M 300 -93 a 9 12 0 0 0 0 24 a 9 12 0 0 0 0 -24 Z"
  :delighted => "M 275 -93 Q 300 -85 325 -93 Q 300 -50 275 -93 Z"
}
