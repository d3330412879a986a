// The state of the interface, and what the user can do to it. Nothing here knows about keys, the
// screen or files.
import ./grid { Column, Row, column_count, page_rows }

// The cursor is one column wide, since that's the narrowest that a frame can be.
pub data Cursor { column: Column = 0, row: Row = 0 }

pub data Editor { cursor: Cursor = Cursor {} }

// The cursor stops at the edges of the page.
pub fn Editor.move_cursor(edit self, across: Int, down: Int) {
  @cursor.column = (@cursor.column + across).clamp(0, column_count - 1)
  @cursor.row = (@cursor.row + down).clamp(0, page_rows - 1)
}
