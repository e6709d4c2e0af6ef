// The list of coats to choose from.
import ../game
import ../picture/diamonds { Swatch }
import ../rules/course { Course }
import ../rules/wardrobe { Design }

pub view Wardrobe() {
  <nav class="wardrobe" aria-label="Wardrobe">
    for design in Design.all { <Hanger course={:wardrobe(design)}/> }
    <Hanger course={game.todays_course}/>
  </nav>
}

view Hanger(course: Course) {
  <button
    class="plain hanger"
    id="coat-{course.key()}"
    aria-current={course == game.course}
    on.click={game.choose(course)}
  >
    <Swatch pattern={course.design().pattern()} aria-hidden="true"/>
    <span class="name">{course.title()}</span>
    <small>{course.design().slips.with_noun("slip", "slips")}</small>
  </button>
}
