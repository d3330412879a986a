// Draws the page that the cursor is on, with the guides that aren't printed.
import extra/tui { Style }
import ./editor { Editor }
import ./grid { Area, column_count, column_step, column_width, page_rows, page_width }
import ./layout { Ink, Mark }
import ./printing

const guide_style = Style { dim: true }
const frame_style = Style { color: :blue }
const chain_style = Style { color: :cyan, bold: true }
pub const warning_style = Style { color: :red, bold: true, reverse: true }
const selected_style = Style { color: :yellow, bold: true }

table ink_style(ink: Ink) -> Style {
  :body         => Style {}
  :heading      => Style { bold: true }
  :continuation => Style { italic: true }
  :notice       => Style { color: :magenta }
}

// A cell on each side of the page holds the edges of frames.
const margin = 1
pub const view_width = page_width + 2 * margin
const view_rows = page_rows + 2

// The whole page as it's shown. Its methods take the page's own coordinates.
type Sheet { cells: tui.Frame }

fn Sheet.put(edit self, left: Int, row: Int, text: Str, style: Style) {
  @cells.put(margin + left, row, text, style)
}

fn Sheet.clear(edit self, area: Area) {
  for row in area.top..area.bottom { @put(area.left, row, " ".repeat(area.width()), Style {}) }
}

// Returns the first cell to show, so that `focus` is as near to the middle as it can be.
fn scroll(focus: Int, shown: Int, total: Int) -> Int {
  (focus - shown / 2).clamp(0, max(total - shown, 0))
}

pub fn draw(edit screen: tui.Frame, editor: Editor) {
  cursor = editor.cursor.area()
  left = scroll(margin + cursor.left + column_width / 2, screen.columns, view_width)
  top = scroll(cursor.top, screen.rows, view_rows)
  for row, runs in sheet_of(editor).cells.runs() { screen.put_row(-left, row - top, runs) }
}

fn sheet_of(editor: Editor) -> Sheet {
  page = editor.cursor.page
  marks = editor.layout.marks(page)
  var sheet = Sheet { cells: tui.Frame.new((view_width, view_rows)) }
  sheet.draw_columns()
  for index, story in editor.issue().stories {
    sheet.draw_chain(story.frame_areas(), editor.layout.settings[index].flow.overflow > 0, editor)
  }

  for notice in editor.issue().notices {
    if notice.area.page == page { sheet.clear(notice.area) }
  }

  for mark in marks {
    is_selected = editor.selected is some(:notice(area)) and area.has(mark.span)
    style = if is_selected { selected_style } else { ink_style(mark.ink) }
    sheet.put(mark.span.left, mark.span.row, mark.text, style)
  }

  sheet.put(0, view_rows - 1, printing.page_number_line(page), Style {})
  if editor.mode is not :shaping(_, _) { sheet.draw_cursor(editor.cursor.area(), marks) }
  sheet
}

fn Sheet.draw_columns(edit self) {
  for row in 0..page_rows {
    for column in 0..column_count {
      @put(column * column_step - 1, row, "·", guide_style)
      @put(column * column_step + column_width, row, "·", guide_style)
    }
  }
}

// A frame's edges are brackets in the gutters, since its text uses every cell inside it.
table edges(is_selected: Bool, is_top: Bool, is_bottom: Bool) -> (Str, Str) {
  _     | true  | true  => ("[", "]")
  false | true  | false => ("┌", "┐")
  false | false | false => ("│", "│")
  false | false | true  => ("└", "┘")
  true  | true  | false => ("┏", "┓")
  true  | false | false => ("┃", "┃")
  true  | false | true  => ("┗", "┛")
}

// Each frame of a chain has its number at its top left. The chain that's being worked on stands
// out.
fn Sheet.draw_chain(edit self, frames: [Area], overflows: Bool, editor: Editor) {
  is_active =
    frames.any(frame => editor.selected == :frame(frame) or editor.mode == :linking(frame))
  for position, frame in frames {
    if frame.page != editor.cursor.page { continue }
    is_selected = editor.selected == :frame(frame)
    style = if is_selected { selected_style } else if is_active { chain_style } else { frame_style }
    @draw_frame(frame, is_selected, style)

    number = "{position + 1}"
    if frames.size > 1 and number.size <= frame.height() {
      for offset, digit in number.char_list() {
        @put(frame.left - 1, frame.top + offset, "{digit}", style)
      }
    }

    if position + 1 < frames.size {
      @put(frame.right, frame.bottom - 1, "»", style)
    } else if overflows {
      @put(frame.right, frame.bottom - 1, "+", warning_style)
    }
  }
}

fn Sheet.draw_frame(edit self, frame: Area, is_selected: Bool, style: Style) {
  @clear(frame)
  for row in frame.top..frame.bottom {
    (left, right) = edges(is_selected, row == frame.top, row == frame.bottom - 1)
    @put(frame.left - 1, row, left, style)
    @put(frame.right, row, right, style)
  }
}

// The cursor is a bar in reverse video, so it hides no text.
fn Sheet.draw_cursor(edit self, cursor: Area, marks: [Mark]) {
  style = Style { reverse: true }
  var bar = tui.Frame.new((column_width, 1))
  bar.put(0, 0, " ".repeat(column_width), style)
  for mark in marks {
    if mark.span.row == cursor.top { bar.put(mark.span.left - cursor.left, 0, mark.text, style) }
  }

  @cells.put_frame(margin + cursor.left, cursor.top, bar)
}
