// Reads an issue's printed pages back, and writes the rows that tests expect of them.
import ../issue { Issue }
import ../layout { Layout }
import ../printing

pub fn printed(issue: Issue) -> Text { printing.issue_text(Layout(issue)) }

// The rows of a page, or of the sheet after the last, down to the last that has anything on it. The
// page's number is left out.
pub fn rows_of(issue: Issue, page: Int = 1) -> List<Text> {
  sheet = printed(issue).split('\x0c').map(part => "{part}")[page - 1]
  var rows = sheet.lines().first_items(58).map(line => "{line}")
  while rows.last() == "" { _ = rows.pop() }
  rows
}

pub fn overflow(layout: Layout) -> Int { layout.overflows().sum(over => over.words) }

// A row that has these in its columns.
pub fn row(one: Str, two: Str = "", three: Str = "") -> Text {
  "{one.pad_end(27)}{two.pad_end(27)}{three}".trim_end()
}

pub fn rule(width: Int) -> Text { "=".repeat(width) }
