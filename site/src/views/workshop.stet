// Where a player sews a coat. The draft lasts for as long as the workshop is open.
import icons { Icon }
import widgets/dialog
import ../chosen
import ../picture/diamonds { Diamond }
import ../rules/cloth { Color, Fabric }
import ../rules/draft { Draft }
import ../rules/rink { Rink }
import ../rules/sewn { Cut }
import ../rules/vector { Vector }
import ../sewing
import ./easel { Easel }
import ./slip_and_hang { Hanging, HungCoats, Slipping }

pub view Workshop() {
  var draft = Draft(chosen.course.pattern(), chosen.course.par())
  var brush = Color.crimson

  action leave() {
    restart if running

    is_sure = @draft.pattern == @draft.opened_with
      or await agrees_to_lose_pattern("Leave the workshop?", "Leave it")

    if is_sure { sewing.leave_workshop() }
  }

  action resize(cut: Cut) {
    restart if running

    is_sure = not @draft.would_lose_paint(cut)
      or await agrees_to_lose_pattern("Start again with {cut.diamonds} diamonds?", "Start again")

    if is_sure { @draft.resize(cut) }
  }

  fn choose_by_number(event: KeyEvent) {
    if event.ctrl or event.meta or event.alt or event.in_text_field { return }
    @brush = Color.all.get((event.key.parse_digits(10) else return) - 1) else return
  }

  <dialog.Dialog
    class="workshop"
    aria-label="Workshop"
    on.close={if not leave.running and not resize.running { leave() }}
    on.keydown={choose_by_number(event)}
  >
    <div class="bench paints">
      <header>
        <h2 tabindex="-1" autofocus>"Workshop"</h2>
        <button class="small" on.click={leave()}>
          <Icon name={icons.x}/>"Leave"
        </button>
      </header>
      <section class="cuts" role="group" aria-label="Size">
        <h3>"Size"</h3>
        for cut in Cut.all {
          <button
            aria-label="{cut.diamonds} diamonds"
            aria-pressed={cut.diamonds == @draft.pattern.spots.size}
            on.click={resize(cut)}
          >
            "{cut.diamonds}"
          </button>
        }
        <p>"Another size starts again in plain pearl."</p>
      </section>
      <Bolts fabric={:silk} title="Silk" note="Fast and slippery" brush={edit @brush}/>
      <Bolts fabric={:velvet} title="Velvet" note="Slow and sure" brush={edit @brush}/>
    </div>
    <div class="fitting">
      <div class="mirror">
        <Easel
          key={@draft.pattern.spots.size}
          pattern={@draft.pattern}
          is_cheering={@draft.sewn is not none}
          on.paint={@draft.paint(value, @brush)}
        />
      </div>
      <p>
        <strong>"Paint the finished pattern in {@brush.name}."</strong>
        <span class="with-keys">
          "Click or drag. Or Tab to the coat: arrows move, Space paints, and 1 to 6 choose a color."
        </span>
        <span class="with-touch">"Tap a diamond, or drag across several."</span>
      </p>
    </div>
    <div class="bench">
      <Slipping draft={edit @draft}/>
      <Hanging sewn={@draft.sewn}/>
      <HungCoats/>
    </div>
  </dialog.Dialog>
}

fn agrees_to_lose_pattern(question: Str, yes: Str) -> Bool {
  is_sure = await dialog.confirm(
    question,
    detail: "The pattern that you've painted will be lost.",
    accept: yes,
    decline: "Keep sewing",
    is_destructive: true,
  )

  // Chromium may give the Escape that said no to the workshop too. So the action that asked runs on
  // for a frame, in which that can't ask again.
  if not is_sure { _ = await Window.next_frame() }
  is_sure
}

// The colors that one fabric comes in.
view Bolts(fabric: Fabric, title: Str, note: Str, edit brush: Color) {
  rink = Rink { half_width: 50.0, half_height: 62.0 }

  <section class="bolts" role="group" aria-label={title}>
    <h3>{title}" "<small>{note}</small></h3>
    for color in Color.all {
      if color.fabric != fabric { continue }
      <button class="plain bolt" aria-pressed={color == @brush} on.click={@brush = color}>
        <svg viewBox="-52 -64 104 128" aria-hidden="true">
          <Diamond color={color} rink={rink} at={Vector {}}></Diamond>
        </svg>
        {color.name}
      </button>
    }
  </section>
}
