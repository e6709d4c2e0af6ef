// A coat that a player has sewn. It's nothing but its pattern, its start and its par.
import ./cloth { Color }
import ./coat { Coat }
import ./pattern { Pattern }
import ./slipping { next_slips, slips_between }
import ./wardrobe { Design }

pub type Par = Int where 1 <= it <= 8

// The sizes that a coat comes in. Each has the shape of a coat in the wardrobe.
pub table Cut | diamonds: Size | model: Design {
  small       | 17             | :understudy
  medium      | 31             | :columbine
  large       | 49             | :finale
}

// The pattern that has these colors in reading order, if there are as many as some cut has.
pub fn patterned(colors: [Color]) -> Pattern? {
  cut = try Cut.all.first_where(cut => cut.diamonds == colors.size)
  cut.model.pattern().recolored(colors)
}

// A Coat has just its pattern's diamonds, and a way home that mends it.
pub type Sewn { pub readonly coat: Coat, pub readonly par: Par }
  // It starts astray, and can be mended in par.
  claim not @coat.is_mended() and @coat.way_home.size <= @par
  // Even its way home follows from its pattern, its start and its par.
  claim slipped_to(@coat.wanted.colors, @coat.worn.colors, @par) == @coat

// It's none unless the start could come from slipping the pattern `par` times.
pub fn Sewn.of(pattern: [Color], start: [Color], par: Par) -> Sewn? {
  claim if result is some(sewn) {
    sewn.coat.wanted.colors == pattern and sewn.coat.worn.colors == start and sewn.par == par
  }

  Sewn { coat: try slipped_to(pattern, start, par), par }
}

// The pattern's letters, the par and the start's letters, as in "ggg…1gCg…". The par comes between
// them so that no text that's cut short reads as a smaller coat.
pub fn Sewn.text(self) -> Text {
  "{letters(@coat.wanted.colors)}{@par}{letters(@coat.worn.colors)}"
}

pub fn Sewn.from_text(text: Str) -> Sewn? {
  if text.size % 2 == 0 { return none }
  middle = text.size / 2
  par = try Par.of(Int(text[middle]) - '0')
  Sewn.of(try colors_for(text.bytes[..middle]), try colors_for(text.bytes[middle + 1..]), par)
}

fn letters(colors: [Color]) -> Text {
  var text = ""
  for color in colors { text.push(color.letter) }
  text
}

fn colors_for(text: [u8]) -> List<Color>? {
  var colors = List<Color>()
  for letter in text {
    colors.push(try Color.all.first_where(color => color.letter == letter))
  }

  colors
}

// The search only proposes the slips, and each is checked here as it's made.
fn slipped_to(pattern: [Color], start: [Color], par: Par) -> Coat? {
  if start.size != pattern.size { return none }
  var coat = Coat(try patterned(pattern))
  slips = try slips_between(coat.wanted, coat.wanted.recolored(start), par)
  for at, slip in slips {
    if not next_slips(coat, slip.strip.slant, slips[..at]).has(slip) { return none }
    coat.shove(slip)
  }

  if slips.size == par and coat.worn.colors == start { coat } else { none }
}
