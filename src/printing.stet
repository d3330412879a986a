// Prints an issue as pages of plain text.
import printf
import unicode
import ./grid { Page, page_rows, page_width }
import ./layout { Layout, Mark, Overflow }

const form_feed = "\x0c"

// If any words don't fit, a sheet after the last page says so, since the file may go to someone who
// never saw the screen.
pub fn issue_text(layout: Layout) -> Text {
  var sheets = List.filled_by(layout.issue.page_count, index => page_text(layout, index + 1))
  overflows = layout.overflows()
  if not overflows.is_empty() { sheets.push(warning_sheet(overflows)) }
  sheets.join(form_feed)
}

// The line that's printed at the foot of a page, after a blank one.
pub fn page_number_line(page: Page) -> Text { unicode.center("- {page} -", page_width).trim_end() }

fn page_text(layout: Layout, page: Page) -> Text {
  var rows = List.filled(page_rows, List<Mark>())
  for mark in layout.marks(page) { rows[mark.span.row].push(mark) }
  "{rows.map(row => row_text(row)).join("\n")}\n\n{page_number_line(page)}\n"
}

fn row_text(marks: [Mark]) -> Text {
  var text = Text(), written = 0
  for mark in marks.sorted_by(mark => mark.span.left) {
    if mark.span.left < written { panic("marks never overlap") }
    text.add(" ".repeat(mark.span.left - written))
    text.add(mark.text)
    written = mark.span.right
  }

  text
}

fn warning_sheet(overflows: [Overflow]) -> Text {
  var sheet = "OVERFLOW: this issue isn't complete.\n\n"
  for overflow in overflows {
    file = printf.replace_control_chars(overflow.file)
    sheet.add("{file}: {overflow.words.with_noun("word", "words")} left out\n")
  }

  sheet
}
