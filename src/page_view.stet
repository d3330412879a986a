// Draws the page that the cursor is on, with the guides that aren't printed.
import extra/tui { Style }
import ./editor { Editor }
import ./grid { column_count, column_step, column_width, page_rows, page_width }

const guide_style = Style { dim: true }
const cursor_style = Style { color: :yellow, bold: true }

// A cell on each side of the page holds the edges of frames and the cursor.
pub const view_width = page_width + 2

// The part of the screen that shows the page, and the cell of the page that's at its top left.
type Window { screen: tui.Frame, left: Int, top: Int }

fn Window.put(edit self, left: Int, row: Int, text: Str, style: Style) {
  @screen.put(left - @left, row - @top, text, style)
}

// Returns the first cell to show, so that `focus` is as near to the middle as it can be.
fn scroll(focus: Int, shown: Int, total: Int) -> Int {
  (focus - shown / 2).clamp(0, max(total - shown, 0))
}

pub fn draw(edit screen: tui.Frame, editor: Editor) {
  cursor_left = editor.cursor.column * column_step
  var window = Window {
    screen: tui.Frame.new((screen.columns, screen.rows)),
    left: scroll(cursor_left + column_width / 2 + 1, screen.columns, view_width) - 1,
    top: scroll(editor.cursor.row, screen.rows, page_rows),
  }

  draw_columns(edit window)
  window.put(cursor_left - 1, editor.cursor.row, "▶", cursor_style)
  screen = window.screen
}

fn draw_columns(edit window: Window) {
  for row in 0..page_rows {
    for column in 0..column_count {
      window.put(column * column_step, row, "·", guide_style)
      window.put(column * column_step + column_width - 1, row, "·", guide_style)
    }
  }
}
