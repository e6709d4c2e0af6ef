// The workshop's last steps, in which a draft is slipped, named and hung.
import icons { Icon }
import widgets/toasts
import ../game
import ../hung_coats
import ../links
import ../picture/diamonds { Diamonds, Swatch }
import ../rules/course { Course }
import ../rules/draft { Draft }
import ../rules/named { Named, default_name, name_for, shortened }
import ../rules/rail { Refusal, most_hung }
import ../rules/rink { Rink }
import ../rules/sewn { Sewn }
import ../sewing
import ./wardrobe

pub view Slipping(edit draft: Draft) {
  // The reason shows until the draft is next changed.
  var refused: Draft? = none

  fn slip() {
    @draft.slip(u32(Random.below(1 << 32))) catch _ { @refused = @draft }
  }

  <section class="slipping" aria-label="The start">
    <label>
      <span>"Slips "<strong>"{@draft.slips}"</strong></span>
      <input
        type="range"
        aria-label="Slips"
        min="1"
        max="8"
        value={@draft.slips}
        on.input={@draft.ask_for(value)}
      />
    </label>
    <button on.click={slip()}><Icon name={icons.shuffle}/>"Slip it"</button>
    <div class="start">
      if @draft.sewn is some(sewn) {
        <svg viewBox="-20 -20 640 640" role="img" aria-label="The scrambled start">
          <Diamonds coat={sewn.coat} rink={Rink.for_pattern(sewn.coat.wanted)}/>
        </svg>
      } else {
        <Swatch pattern={@draft.pattern} aria-hidden="true"/>
      }
    </div>
    <p role="status" class.trouble={@refused == @draft}>
      if @draft.sewn is some(sewn) {
        {report(sewn, @draft.slips)}
      } else if @refused == @draft {
        "A coat of one color looks the same however it slips. Paint a diamond another color."
      } else {
        "There's no start yet. Slip it, and then it can be hung."
      }
    </p>
  </section>
}

fn report(sewn: Sewn, asked: Int) -> Text {
  made = sewn.par.with_noun("slip", "slips")
  outcome = "{sewn.coat.astray_count()} astray, and par is {sewn.par}."
  if sewn.par == asked { return "Made {made}. That's {outcome}" }
  "Made only {made}, since no other would leave more astray. That's {outcome}"
}

pub view Hanging(sewn: Sewn?) {
  var typed = ""

  // The coat that was last turned away, and why.
  var refused: (Sewn, Refusal)? = none

  live coat = sewn.map(ready => Named { sewn: ready, name: name_for(@typed) })
  live has_room = hung_coats.rail.coats.size < most_hung

  fn hang() {
    ready = @coat else return
    is_new = hung_coats.hang(ready) catch refusal {
      @refused = (ready.sewn, refusal)
      Window.scroll_into_view("hanging")
      return
    }

    sewing.leave_workshop()

    // Where the wardrobe is below the stage, choosing the coat scrolls back up.
    Window.scroll_into_view("coat-{Course.sewn(ready.sewn).key()}")
    game.choose(:sewn(ready))
    if not is_new { toasts.show("That coat was already in the wardrobe.") }
  }

  <section id="hanging" class="hanging" aria-label="Hanging">
    <label>
      "Name"
      <input
        autocomplete="off"
        placeholder={default_name}
        value={@typed}
        on.input={@typed = shortened(value)}
      />
    </label>
    <button class="primary" disabled={sewn is none} on.click={hang()}>"Hang it"</button>
    if @refused is some((turned_away, refusal))
        and @coat is some(ready)
        and ready.sewn == turned_away {
      if refusal != :full or not @has_room {
        <p class="trouble" role="alert">{hung_coats.explanation(refusal)}</p>
        <button class="small" on.click={links.copy_coat(ready)}>
          <Icon name={icons.link}/>"Copy its link"
        </button>
      }
    }
  </section>
}

pub view HungCoats() {
  live coats = hung_coats.rail.coats

  <section class="hung" aria-label="Sewn coats" tabindex="-1">
    <h3>"Sewn coats "<small>"{@coats.size} of {most_hung}"</small></h3>
    if @coats.is_empty() { <p>"The coats that you hang will be here."</p> }
    for hung in @coats key hung.sewn.text() {
      <div>
        <Swatch pattern={hung.sewn.coat.wanted} aria-hidden="true"/>
        <bdi>{hung.tag.name}</bdi>
        <button
          class="small"
          aria-label="Take down {hung.tag.name}"
          on.click={wardrobe.ask_to_take_down(hung.named())}
        >
          "Take down"
        </button>
      </div>
    }
  </section>
}
