// The Harlequin wearing a pattern that can be painted, by a pointer or by the keyboard.
import widgets/list_keys
import ../picture/diamonds { Diamond, Quilting }
import ../picture/frame
import ../picture/harlequin
import ../picture/scene { commonest }
import ../picture/shapes
import ../rules/pattern { Pattern }
import ../rules/rink { Rink, side }
import ../rules/vector { Vector }

// A quick drag paints at points this far apart, so that it skips no diamond.
const stroke_step = 8.0

// A drag along a row passes the tips of the rows beside it, and mustn't paint those.
const stroke_reach = 0.75

// `on.paint` is sent a diamond's index.
pub view Easel(pattern: Pattern, is_cheering: Bool, on.paint: Size) {
  // The diamond that the keys act on.
  var cursor: Size = 0

  // Where each pointer that's down was last seen.
  var strokes = Map<Int, Vector>()

  live rink = Rink.for_pattern(pattern)
  live silk = commonest(pattern, :silk)
  live velvet = commonest(pattern, :velvet)
  live cursor_at = @rink.center(pattern.spots[@cursor])

  fn paint(index: Size) {
    @cursor = index
    on.paint(index)
  }

  // `reach` is the share of a diamond, out from its middle, that takes the paint.
  fn dab(point: Vector, reach: F64) {
    spot = @rink.spot_under(point) else return
    aside = point - @rink.center(spot)
    if aside.x.abs() / @rink.half_width + aside.y.abs() / @rink.half_height > reach { return }
    paint(pattern.spots.find(spot) else return)
  }

  fn touch(event: PointerEvent) {
    @strokes[event.id] = point_of(event)
    dab(point_of(event), 1.0)
  }

  fn drag(event: PointerEvent) {
    (from, to) = (copy @strokes.get(event.id) else return, point_of(event))
    @strokes[event.id] = to
    steps = 1 + ((to - from).length() / stroke_step).to_int_clamped(0, 999)
    for step in 1..=steps {
      dab(from + (to - from) * (F64(step) / F64(steps)), stroke_reach)
    }
  }

  fn press(event: KeyEvent) {
    if event.ctrl or event.meta or event.alt { return }
    if event.key is " " | "Enter" {
      paint(@cursor)
    } else {
      @cursor = moved(pattern, @cursor, event.key) else return
      Window.focus("diamond-{@cursor}")
    }

    event.prevent_default()
  }

  <div class="dummy" style.width="min(100cqw, 100cqh * {frame.width} / {frame.height})">
    <svg viewBox={frame.view_box} aria-hidden="true">
      <harlequin.Body id="easel-motley" silk={@silk} velvet={@velvet} is_cheering={is_cheering}/>
      <Quilting id="easel-quilting" rink={@rink}/>
      <harlequin.Head silk={@silk} velvet={@velvet} mood={:delighted} watching={@cursor_at}/>
    </svg>
    <svg
      class="easel"
      style.top="calc(100% * {frame.top} / {frame.height})"
      style.left="calc(100% * {frame.left} / {frame.width})"
      style.width="calc(100% * {side} / {frame.width})"
      viewBox="0 0 {side} {side}"
      role="group"
      aria-label="Diamonds to paint"
      on.pointerdown={if event.button == 0 { touch(event) }}
      on.pointermove={drag(event)}
      on.pointerup={_ = @strokes.swap_remove(event.id)}
      on.pointercancel={_ = @strokes.swap_remove(event.id)}
      on.contextmenu.prevent={}
    >
      for index, spot in pattern.spots key index {
        color = pattern.colors[index]
        <g
          id="diamond-{index}"
          role="button"
          tabindex={if index == @cursor { 0 } else { -1 }}
          aria-label="Row {spot.row + 1}, diamond {spot.column / 2 + 1}: {color.name}"
          on.focus={@cursor = index}
          on.keydown={press(event)}
          // A screen reader's click comes with no pointer.
          on.click={if event.click_count == 0 { paint(index) }}
        >
          <Diamond color={color} rink={@rink} at={@rink.center(spot)}>
            <path class="stitches" d={shapes.diamond(@rink, 0.84)}/>
          </Diamond>
        </g>
      }
      <g class="aim cursor" transform={shapes.moved_to(@cursor_at)}>
        <path class="under" d={shapes.diamond(@rink, 1.0)}/>
        <path d={shapes.diamond(@rink, 1.0)}/>
      </g>
    </svg>
  </div>
}

fn point_of(event: PointerEvent) -> Vector {
  Vector { x: event.x, y: event.y } * (side / event.width)
}

// Left and right go in reading order. Up and down keep to the same place in the row, as far as
// they can, so they zigzag straight down the coat.
fn moved(pattern: Pattern, from: Size, key: Str) -> Size? {
  spots = pattern.spots
  if list_keys.move_for(key, :row) is some(move) {
    return list_keys.item_after(move, from, spots.size, :stop, _ => true)
  }

  row = match key {
    "ArrowUp" => Int(spots[from].row) - 1
    "ArrowDown" => Int(spots[from].row) + 1
    else => return none
  }

  spots.find_last_where(spot => spot.row == row and spot.column / 2 <= spots[from].column / 2)
    else from
}
