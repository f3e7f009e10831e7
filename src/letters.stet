// The four letters that a seedling's row is written in.

pub const cultivated: u8 = 'A'
pub const wild: u8 = 'B'
pub const both: u8 = 'H'
pub const unknown: u8 = '-'
