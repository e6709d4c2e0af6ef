// The frame round the Harlequin, on the stage and in the workshop. It holds only his coat and his
// head, so that the diamonds are as large as they can be. His arms show if there's room beside it.

// How far it reaches from the rink's top left corner, to take in his shoulder and his hat.
pub const left = 44
pub const top = 232

pub const width = 688
pub const height = 940

pub const view_box = "-{left} -{top} {width} {height}"

// How tall it is, in whole hundredths of its width.
pub const height_percent = (100 * height).ceil_div(width)
