// The list of coats to choose from: the eight designs, the coat of the day and the hung coats.
import icons { Icon }
import widgets/dialog
import widgets/toasts
import ../chosen
import ../game
import ../hung_coats
import ../links
import ../picture/diamonds { Swatch }
import ../rules/choice { Choice }
import ../rules/clock { stopwatch }
import ../rules/designs { Design }
import ../rules/named { Named }
import ../saved

pub view Wardrobe() {
  <nav class="wardrobe" aria-label="Wardrobe" tabindex="-1">
    for coat in Design.all.map(design => Choice.wardrobe(design)) + [:daily(chosen.today)]
        key coat.course().key() {
      <Hanger coat={coat}/>
    }
    for hung in hung_coats.rail.coats key hung.sewn.text() { <SewnHanger coat={hung.named()}/> }
  </nav>
}

view SewnHanger(coat: Named) {
  <div class="sewn-hanger">
    <Hanger coat={:sewn(coat)}/>
    <button
      class="plain take-down"
      data-tip="Take down"
      aria-label="Take down {coat.name}"
      on.click={ask_to_take_down(coat)}
    >
      <Icon name={icons.trash_2}/>
    </button>
  </div>
}

view Hanger(coat: Choice) {
  live course = coat.course()

  <button
    class="plain hanger"
    id="coat-{@course.key()}"
    aria-current={@course == chosen.course}
    on.click={game.choose(coat)}
  >
    <Swatch pattern={@course.pattern()} aria-hidden="true"/>
    <span class="name"><bdi>{coat.title(chosen.today)}</bdi></span>
    <small>
      if saved.records.get(@course) is some(best) {
        stars = best.feats.stars()
        <span class="stars" role="img" aria-label="{stars} of 3 stars">
          "{"★".repeat(stars)}{"☆".repeat(3 - stars)}"
        </span>
        " {stopwatch(best.ticks)}"
      } else {
        {@course.par().with_noun("slip", "slips")}
      }
    </small>
  </button>
}

// What can be done with the sewn coat that's on the stage.
pub view SewnCoat(coat: Named) {
  <section class="sewn-coat" aria-label="This coat" tabindex="-1">
    if hung_coats.rail.find(coat.sewn) is none {
      <button class="small primary" on.click={keep(coat)}>"Keep this coat"</button>
    }
    <button class="small" on.click={links.copy_coat(coat)}>
      <Icon name={icons.link}/>"Copy this coat"
    </button>
  </section>
}

fn keep(coat: Named) {
  _ = hung_coats.hang(coat) catch refusal {
    toasts.show(hung_coats.explanation(refusal), kind: :error)
    return
  }

  toasts.show("It's now at the end of the wardrobe.", kind: :success)
}

pub action ask_to_take_down(coat: Named) {
  skip if running

  game.pause()
  is_sure = await dialog.confirm(
    "Take down “{coat.name}”?",
    detail: "Only a link to this coat can bring it back. Your best on it goes once it hasn't been mended for more than 30 days.",
    accept: "Take down",
    is_destructive: true,
  )

  if is_sure and not hung_coats.take_down(coat.sewn) {
    toasts.show("This browser wouldn't remove the coat.", kind: :error)
  }
}
