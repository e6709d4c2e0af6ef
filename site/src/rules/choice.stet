// A coat as the player chooses it: a course, and what it's called.
import ./course { Course }
import ./designs { Design }
import ./named { Named }

// A sewn coat brings its name along, since that's no part of its course.
pub type Choice = wardrobe(Design) | daily(day: u32) | sewn(Named)

pub fn Choice.course(self) -> Course {
  match self {
    :wardrobe(design) => :wardrobe(design)
    :daily(day) => :daily(day)
    :sewn(coat) => :sewn(coat.sewn)
  }
}

// A link can lead to the coat of some other day, which then goes by its number.
pub fn Choice.title(self, today: Int) -> Text {
  match self {
    :wardrobe(design) => design.title
    :daily(day) => if day == today { "Coat of the day" } else { "Daily coat {day}" }
    :sewn(coat) => coat.name
  }
}

pub fn Choice.next(self) -> Choice? {
  :wardrobe(design) = self else return none
  :wardrobe(try design.next())
}
