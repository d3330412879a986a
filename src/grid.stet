// The size of a page, and its columns. Everything is measured in character cells, from 0 at the top
// left.

pub const column_count = 3
pub const column_width = 24
pub const gutter = 3

// The distance from the start of one column to the start of the next.
pub const column_step = column_width + gutter
pub const page_width = column_count * column_step - gutter

// The rows that can hold text. A printed page has two more, for its number.
pub const page_rows = 58

pub type Column = Int where 0 <= it < column_count
pub type Row = Int where 0 <= it < page_rows
