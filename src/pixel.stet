// A pixel is one byte, so that vectors can work on many at once.

pub const color_count = 16
pub const late: Pixel = color_count

pub type Color = u8 where it < color_count

// A color, or late.
pub type Pixel = u8 where it <= color_count

// Rows are handled a whole vector at a time, so a buffer has this much room past its last row.
pub const lanes = 32
