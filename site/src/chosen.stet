// The coat that's on the stage.
import ./hung_coats
import ./rules/choice { Choice }
import ./rules/designs { Design }
import ./rules/named { Named }
import ./saved

// The day on which the page was loaded.
pub var today = day_now()

pub var coat = opening_coat()

pub live course = @coat.course()

// The coat, if it's a sewn one. One that's hung goes by the name on its hanger.
pub live sewn_coat: Named? = match @coat {
  :sewn(named) => hung_coats.rail.find(named.sewn) else named
  else => none
}

pub live title: Text = @sewn_coat?.name else @coat.title(@today)

// This is for game.choose, which also sets up a run on the coat.
pub fn set(picked: Choice) { @coat = picked }

// The day changes at midnight UTC, so that friends anywhere have the same coat.
pub fn day_now() -> u32 { u32(Clock.now().ms() / 24h.ms()) }

// The first coat that hasn't been mended, or else the coat of the day.
fn opening_coat() -> Choice {
  design = Design.all.first_where(design => saved.records.get(:wardrobe(design)) is none)
  if design is some(unmended) { :wardrobe(unmended) } else { :daily(@today) }
}
