// What the diamonds are cut from.

pub type Fabric = silk | velvet

// The pale colors are all silk and the deep ones all velvet, so a player can tell the two apart at
// speed. The letter stands for the color where a pattern is written out.
pub table Color | fabric: Fabric | letter: u8 {
  gold          | :silk          | 'g'
  pearl         | :silk          | 'p'
  sky           | :silk          | 's'
  crimson       | :velvet        | 'C'
  midnight      | :velvet        | 'M'
  forest        | :velvet        | 'F'
}
