// Where things are on a line. The first field holds a card's name or a continuation's marker, the
// next 64 columns hold data, and the last field may hold a marker for the next line.

pub const name_end = 8
pub const data_end = 72
pub const line_end = 80

pub table Width | characters: Size | per_line: Size {
  narrow        | 8                | 8
  wide          | 16               | 4
}
