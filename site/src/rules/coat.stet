// A coat that's being mended. Its type carries two of the game's rules, so no code can break them.
import ./cloth { Color }
import ./pattern { Pattern }
import ./shift { Shift }

// Looking for a shortcut takes time that grows with the square of the way home, so a coat that's
// further gone than this only notices the shift that's next.
const longest_way_to_shorten = 24

pub type Coat {
  pub readonly wanted: Pattern,
  pub readonly worn: Pattern,
  pub readonly way_home: List<Shift>,
}
  // The number of each color never changes.
  claim @worn.spots == @wanted.spots and is_permutation(@worn.colors, @wanted.colors)
  // However the coat has been shoved about, these shifts mend it.
  claim followed(@worn, @way_home) == @wanted
  // There's nothing left to chalk on a mended coat, and always something on any other.
  claim @way_home.is_empty() == (@worn == @wanted)
  // Each is of a strip that's on the coat, where it can be chalked and skated to.
  claim every shift in @way_home { @wanted.has_strip(shift.strip) }

pub fn Coat.new(pattern: Pattern) -> Coat {
  claim result.wanted == pattern and result.is_mended()

  Coat { wanted: pattern, worn: pattern, way_home: [] }
}

pub fn Coat.is_mended(self) -> Bool { @worn == @wanted }

pub fn Coat.astray_count(self) -> Int { @worn.count_differences(@wanted) }

pub fn Coat.shove(edit self, shift: Shift) {
  proved require @wanted.has_strip(shift.strip)
  claim @wanted == old @wanted and @worn == (old @worn).shifted(shift)

  // Someone who follows the chalk marks gets nearer with every shove.
  claim if (old @way_home).first() == shift { @way_home.size < (old @way_home).size }

  // And no shove takes more than one to put right.
  claim @way_home.size <= (old @way_home).size + 1

  proof pattern.reversing_undoes(@worn, shift)
  @worn = @worn.shifted(shift)
  if @worn == @wanted {
    @way_home = []
  } else if @way_home.first() == shift {
    @way_home = @way_home[1..].list()
    prove followed(@worn, @way_home) == @wanted
  } else {
    @way_home = shortcut(@worn, @wanted, @way_home) else ([shift.reversed()] + @way_home)
  }
}

pub proof fn colors_are_kept(coat: Coat, color: Color) {
  claim coat.worn.colors.count_of(color) == coat.wanted.colors.count_of(color)
}

// A player may mend strips in another order than the known one, or go round a strip the other way.
// Then a part of the old way still leads home, and this finds it.
fn shortcut(worn: Pattern, wanted: Pattern, old_way: [Shift]) -> List<Shift>? {
  claim if result is some(way) { followed(worn, way) == wanted and way.size <= old_way.size }
  claim if result is some(way) {
    every shift in way { old_way.has(shift) }
  }

  if old_way.size > longest_way_to_shorten { return none }
  var guesses = List<List<Shift>>()
  for at in 0..old_way.size {
    guesses.push(old_way[at..].list())
    guesses.push(old_way[..at].list() + old_way[at + 1..].list())
  }

  guesses.sort_by(guess => guess.size)
  for guess in guesses {
    if follow(worn, guess) == wanted { return guess }
  }

  none
}

fn follow(start: Pattern, shifts: [Shift]) -> Pattern {
  claim result == followed(start, shifts)

  var current = start
  for at, shift in shifts {
    invariant followed(current, shifts[at..]) == followed(start, shifts)

    current = current.shifted(shift)
  }

  current
}

spec fn followed(start: Pattern, shifts: [Shift]) -> Pattern {
  first = shifts.first() else return start
  followed(start.shifted(first), shifts[1..])
}
