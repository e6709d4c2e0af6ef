// A course is a coat together with the way in which it has slipped. It's the same for everyone, so
// that times and ghosts can be compared.
import ./coat { Coat }
import ./designs { Design }
import ./pattern { Pattern }
import ./sewn { Par, Sewn }
import ./slipping { roll_design_slips }

const daily_designs: List<Design> = [:scaramouche, :innamorata, :pantalone, :finale, :pierrot]

const sewn_prefix = "sewn"

// A day is counted from the start of 1970.
pub type Course = wardrobe(Design) | daily(day: u32) | sewn(Sewn)

pub fn Course.pattern(self) -> Pattern {
  match self {
    :wardrobe(design) => design.pattern()
    :daily(day) => daily_design(day).pattern()
    :sewn(sewn) => sewn.coat.wanted
  }
}

// How many strips have slipped.
pub fn Course.par(self) -> Par {
  match self {
    :wardrobe(design) => design.slips
    :daily(day) => daily_design(day).slips
    :sewn(sewn) => sewn.par
  }
}

pub fn Course.note(self) -> Str {
  match self {
    :wardrobe(design) => design.note
    :daily(day) => daily_design(day).note
    :sewn(_) => "Sewn by hand, and slipped on purpose."
  }
}

// The coat as the player first finds it. It starts whole, and only shifts are made to it.
pub fn Course.slipped_coat(self) -> Coat {
  claim result.wanted == @pattern()
  claim not result.is_mended()
  claim result.way_home.size <= @par()

  match self {
    :wardrobe(design) => roll_design_slips(design, Int(design))
    :daily(day) => roll_design_slips(daily_design(day), Design.all.size + day)
    :sewn(sewn) => sewn.coat
  }
}

// The course's name in a link, and in the saved records.
pub fn Course.key(self) -> Text {
  match self {
    :wardrobe(design) => design.name
    :daily(day) => "day{day}"
    :sewn(sewn) => "{sewn_prefix}{sewn.text()}"
  }
}

pub fn Course.from_key(key: Str) -> Course? {
  if Design.from_name(key) is some(design) { return :wardrobe(design) }
  if key.strip_prefix(sewn_prefix) is some(text) { return :sewn(try Sewn.from_text(text)) }
  digits = try key.strip_prefix("day")
  :daily(try u32.of(try digits.parse_digits(10)))
}

// Whether a key is written as a sewn coat's is. Unlike reading the key, this takes no search.
pub fn looks_sewn(key: Str) -> Bool { key.starts_with(sewn_prefix) }

// So no two courses share a record, and a link leads to the coat that it was made on.
pub proof fn key_reads_back(course: Course) {
  claim Course.from_key(course.key()) == course

  if course is :sewn(coat) { sewn.text_reads_back(coat) }
}

fn daily_design(day: u32) -> Design { daily_designs[Int(day) % daily_designs.size] }
