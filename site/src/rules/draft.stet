// A coat that's being sewn in the workshop.
import random
import ./cloth { Color }
import ./coat { Coat }
import ./pattern { Pattern }
import ./sewn { Cut, Par, Sewn }
import ./slipping { roll_draft_slips }

// No slip could leave anything astray.
pub data OneColor {}

// `sewn` is the coat that's ready to hang. `last_start` outlasts it, so that a change which makes
// no difference to the slips can't bring the same start straight back. `opened_with` is kept since
// a link can change the chosen coat while the workshop is open.
pub type Draft {
  pub readonly opened_with: Pattern,
  pub readonly pattern: Pattern,
  pub readonly slips: Par,
  pub readonly sewn: Sewn? = none,
  last_start: List<Color> = [],
}
  // A start is never left over from another pattern, and has no more slips than were asked for.
  claim if @sewn is some(ready) {
    ready.coat.wanted.colors == @pattern.colors
      and ready.par <= @slips
      and ready.coat.worn.colors == @last_start
  }

pub fn Draft.new(pattern: Pattern, slips: Par) -> Draft {
  claim result.pattern == pattern and result.slips == slips and result.sewn is none

  Draft { opened_with: pattern, pattern, slips }
}

pub fn Draft.paint(edit self, index: Size, color: Color) {
  require index < @pattern.colors.size
  claim @pattern.colors == (old @pattern.colors).with_item_at(index, color) and @slips == old @slips
  claim @sewn == if @pattern == old @pattern { old @sewn } else { none }

  if @pattern.colors[index] == color { return }
  var colors = copy @pattern.colors
  colors[index] = color
  @sewn = none
  @pattern = @pattern.recolored(colors)
}

// The pattern that it opened with is still on its coat, and plain pearl is only a click away.
pub fn Draft.would_lose_paint(self, cut: Cut) -> Bool {
  @pattern.colors.size != cut.diamonds
    and @pattern != @opened_with
    and @pattern.colors.any(color => color != :pearl)
}

pub fn Draft.resize(edit self, cut: Cut) {
  claim if old @pattern.colors.size == cut.diamonds {
    identical(self, old self)
  } else {
    @pattern.colors.size == cut.diamonds
      and @pattern.colors.all(color => color == :pearl)
      and @sewn is none
  }

  if @pattern.colors.size == cut.diamonds { return }
  @sewn = none
  @pattern = cut.model.pattern().recolored(List.filled(cut.diamonds, Color.pearl))
}

pub fn Draft.ask_for(edit self, slips: Par) {
  claim @slips == slips and @pattern == old @pattern
  claim @sewn == if slips == old @slips { old @sewn } else { none }

  if slips != @slips { @sewn = none }
  @slips = slips
}

pub fn Draft.slip(edit self, seed: u32) fails OneColor {
  claim fails == (old @pattern.colors).all(color => color == old @pattern.colors[0])
  claim @pattern == old @pattern and @slips == old @slips
  claim if succeeds {
    @sewn is some(ready) and ready.coat.worn.colors != old @last_start
  }

  if @pattern.colors.all(color => color == @pattern.colors[0]) { fail OneColor {} }
  var rng = random.new(seed)
  (start, made) = roll_draft_slips(Coat(@pattern), [], @slips, @last_start, edit rng)
    else panic("a pattern of two colors can slip in two ways")
  @sewn = Sewn.of(@pattern.colors, start, made) else panic("its slips can be found again")
  @last_start = start
}
