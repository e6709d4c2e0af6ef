// The list of coats to choose from.
import icons { Icon }
import ../game
import ../links
import ../picture/diamonds { Swatch }
import ../rules/clock { stopwatch }
import ../rules/course { Course }
import ../rules/named { Named }
import ../rules/wardrobe { Design }
import ../saved

pub view Wardrobe() {
  <nav class="wardrobe" aria-label="Wardrobe">
    for design in Design.all { <Hanger course={:wardrobe(design)}/> }
    <Hanger course={:daily(game.today)}/>
  </nav>
}

view Hanger(course: Course) {
  <button
    class="plain hanger"
    id="coat-{course.key()}"
    aria-current={course == game.course}
    on.click={game.choose(course)}
  >
    <Swatch pattern={course.pattern()} aria-hidden="true"/>
    <span class="name">{course.title(game.today)}</span>
    <small>
      if saved.records.get(course) is some(best) {
        stars = best.feats.stars()
        <span class="stars" role="img" aria-label="{stars} of 3 stars">
          "{"★".repeat(stars)}{"☆".repeat(3 - stars)}"
        </span>
        " {stopwatch(best.ticks)}"
      } else {
        {course.par().with_noun("slip", "slips")}
      }
    </small>
  </button>
}

// What can be done with the sewn coat that's on the stage.
pub view SewnCoat(coat: Named) {
  <section class="sewn-coat" aria-label="This coat">
    <button class="small" on.click={links.copy_coat(coat)}>
      <Icon name={icons.link}/>"Copy this coat"
    </button>
  </section>
}
