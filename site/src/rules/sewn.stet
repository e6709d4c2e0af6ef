// A coat that a player has sewn. It's nothing but its pattern, its start and its par.
import ./cloth { Color }
import ./coat { Coat }
import ./designs { Design }
import ./pattern { Pattern }
import ./shift { Shift }
import ./slipping { after_slips, check_slips, search_for_slips }

pub type Par = Int where 1 <= it <= 8

// The sizes that a coat comes in. Each has the shape of a coat in the wardrobe.
pub table Cut | diamonds: Size | model: Design {
  small       | 17             | :understudy
  medium      | 31             | :columbine
  large       | 49             | :finale
}

// The pattern that has these colors in reading order, if there are as many as some cut has.
pub fn patterned(colors: [Color]) -> Pattern? {
  cut = try Cut.all.first_where(cut => cut.diamonds == colors.size)
  cut.model.pattern().recolored(colors)
}

// A Coat has just its pattern's diamonds, and a way home that mends it.
pub type Sewn { pub readonly coat: Coat, pub readonly par: Par }
  // It starts astray, and can be mended in par.
  claim not @coat.is_mended() and @coat.way_home.size <= @par
  claim @coat.wanted.colors.size <= 49
  // Its start comes from slipping its pattern as many times as its par.
  claim is_slipped(@coat, @par)
  // Even its way home follows from its pattern, its start and its par.
  claim search_for_coat(@coat.wanted.colors, @coat.worn.colors, @par) == @coat

// It's none unless the start could come from slipping the pattern `par` times.
pub fn Sewn.of(pattern: [Color], start: [Color], par: Par) -> Sewn? {
  claim if result is some(sewn) {
    sewn.coat.wanted.colors == pattern and sewn.coat.worn.colors == start and sewn.par == par
  }

  Sewn { coat: try search_for_coat(pattern, start, par), par }
}

// The pattern's letters, the par and the start's letters, as in "ggg…1gCg…". The par comes between
// them so that no text that's cut short reads as a smaller coat.
pub fn Sewn.text(self) -> Text {
  "{letters(@coat.wanted.colors)}{@par}{letters(@coat.worn.colors)}"
}

pub fn Sewn.from_text(text: Str) -> Sewn? {
  if text.size % 2 == 0 { return none }
  middle = text.size / 2
  par = try Par.of(Int(text[middle]) - '0')
  Sewn.of(try colors_for(text.bytes[..middle]), try colors_for(text.bytes[middle + 1..]), par)
}

// Whoever has the text has the very same coat.
pub proof fn text_reads_back(sewn: Sewn) {
  claim Sewn.from_text(sewn.text()) == sewn

  (pattern, start, text) = (sewn.coat.wanted.colors, sewn.coat.worn.colors, sewn.text())
  prove text.size == 2 * pattern.size + 1 and text[pattern.size] == '0' + sewn.par
  prove text.bytes[..pattern.size] == pattern.map(color => color.letter)
  prove text.bytes[pattern.size + 1..] == start.map(color => color.letter)
  letters_read_back(pattern, text.bytes[..pattern.size])
  letters_read_back(start, text.bytes[pattern.size + 1..])
}

proof fn letters_read_back(colors: List<Color>, text: [u8]) {
  require text == colors.map(color => color.letter)
  claim colors_for(text) == colors
}

// So nothing else can make two coats differ, such as the slips that happened to make them.
pub proof fn one_coat(one: Sewn, other: Sewn) {
  claim (one == other)
    == (one.coat.wanted.colors == other.coat.wanted.colors
      and one.coat.worn.colors == other.coat.worn.colors
      and one.par == other.par)
}

fn letters(colors: [Color]) -> Text {
  claim result.bytes == colors.map(color => color.letter)

  var text = ""
  for color in colors { text.push(color.letter) }
  text
}

fn colors_for(text: [u8]) -> List<Color>? {
  claim if result is some(colors) { colors.map(color => color.letter) == text }
  claim if result is none {
    any letter in text {
      every color: Color { color.letter != letter }
    }
  }

  var colors = List<Color>()
  for letter in text {
    colors.push(try Color.all.first_where(color => color.letter == letter))
  }

  colors
}

// The coat that has this start, with its way home. The search only proposes the slips, and each is
// checked as it's made.
fn search_for_coat(pattern: [Color], start: [Color], par: Par) -> Coat? {
  claim if result is some(coat) {
    coat.wanted.colors == pattern
      and pattern.size <= 49
      and coat.worn.colors == start
      and not coat.is_mended()
      and coat.way_home.size <= par
      and is_slipped(coat, par)
  }

  if start.size != pattern.size { return none }
  wanted = try patterned(pattern)
  slips = try search_for_slips(wanted, wanted.recolored(start), par)
  coat = try check_slips(wanted, slips)
  if slips.size == par and coat.worn.colors == start { coat } else { none }
}

spec fn is_slipped(coat: Coat, par: Int) -> Bool {
  any slips: List<Shift> {
    slips.size == par and after_slips(coat.wanted, slips) == coat.worn
  }
}
