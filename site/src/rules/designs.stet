// The eight coats that come with the game, from the easiest to the hardest.
import ./pattern { Pattern }

// `slips` is how many strips have slipped, which is also the par for shoves.
pub table Design | title: Str    | slips: Int | note: Str {
  understudy     | "Understudy"  | 1          | "One strip has slipped. Shove it back."
  arlecchino     | "Arlecchino"  | 2          | "Two strips cross. The last to slip goes back first."
  columbine      | "Columbine"   | 2          | "Silk is fast and slippery. Velvet is slow and sure."
  pierrot        | "Pierrot"     | 3          | "Half ice and half carpet, if you can mend it."
  scaramouche    | "Scaramouche" | 3          | "A sharp turn shoves a strip and keeps you moving."
  innamorata     | "Innamorata"  | 4          | "A broken heart, on a great deal of silk."
  pantalone      | "Pantalone"   | 5          | "A patch's diamond is often just next door."
  finale         | "Finale"      | 6          | "Six colors, six slips, and a full house."
}

pub fn Design.pattern(self) -> Pattern {
  Pattern.drawn(match self {
    :understudy => understudy
    :arlecchino => arlecchino
    :columbine => columbine
    :pierrot => pierrot
    :scaramouche => scaramouche
    :innamorata => innamorata
    :pantalone => pantalone
    :finale => finale
  })
}

pub fn Design.next(self) -> Design? { Design.all.get(Int(self) + 1) }

// Each letter is a color's, from cloth.stet. No drawing has a diamond in a corner, since that would
// be a strip of one.

const understudy = """
   g g g
  C C C C
   g g g
  C C C C
   g g g
  """

const arlecchino = """
   C F C
  g p p g
   F C F
  p g g p
   C F C
  """

const columbine = """
   s C C s
  s C p C s
   C p p C
  C p M p C
   C p p C
  s C p C s
   s C C s
  """

const pierrot = """
   p p M M
  p p C M M
   p p M M
  p p C M M
   p p M M
  p p C M M
   p p M M
  """

const scaramouche = """
   F g g F
  p F g F p
   p F F p
  C p F p C
   C p p C
  g C p C g
   g C C g
  """

const innamorata = """
   s s s s s
  s p s s p s
   p C p C p
  p C C C C p
   C C g C C
  p C C C C p
   p C C C p
  s p C C p s
   s p C p s
  """

const pantalone = """
   F M p M F
  F M p p M F
   M p C p M
  M p C C p M
   p C g C p
  M p C C p M
   M p C p M
  F M p p M F
   F M p M F
  """

const finale = """
   C M F M C
  p s g g s p
   M F C F M
  s g p p g s
   F C M C F
  s g p p g s
   M F C F M
  p s g g s p
   C M F M C
  """
