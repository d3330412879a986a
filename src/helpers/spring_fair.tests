// A small article, and ways to lay it out in columns and read it back.
import ../grid { Area }
import ../issue { Article, Issue }
import ../layout { Layout }
import ../printing

// Columns and rows count from 1 here, and both ends are included.
pub fn at(columns: (Int, Int), rows: (Int, Int), page: Int = 1) -> Area {
  left = 27 * (columns.0 - 1)
  Area { page, left, right: 27 * columns.1 - 3, top: rows.0 - 1, bottom: rows.1 }
}

// An issue of two pages, with one article in a chain of frames that are all in columns.
pub fn in_columns(text: Str, chain: [Area]) -> Issue {
  var issue = Issue.new(2)
  for position, frame in chain {
    issue.add_frame(frame)
    issue.switch_columns(frame)
    if position > 0 { issue.link(chain[position - 1], frame) }
  }

  issue.load(Article("fair.txt", text))
  issue.pour_into("fair.txt", chain[0])
  issue
}

// Adds a chain of wide frames, with the seven items as the article in this file.
pub fn add_items(edit issue: Issue, file: Str, chain: [Area]) {
  for position, frame in chain {
    issue.add_frame(frame)
    if position > 0 { issue.link(chain[position - 1], frame) }
  }

  issue.load(Article(file, items))
  issue.pour_into(file, chain[0])
}

// An issue in which each file's items jump from page 1 to page 2, in a column of their own.
pub fn with_jumps(files: [Str]) -> Issue {
  var issue = Issue.new(2)
  for index, file in files {
    column = (index + 1, index + 1)
    add_items(edit issue, file, [at(column, (1, 3)), at(column, (1, 10), page: 2)])
  }

  issue
}

pub fn printed(issue: Issue) -> Text { printing.issue_text(Layout(issue)) }

// A page's rows, down to the last that has anything on it.
pub fn rows_of(issue: Issue, page: Int = 1) -> List<Text> {
  sheet = printed(issue).split('\x0c').map(part => "{part}")[page - 1]
  sheet.lines()[..58].join("\n").trim_end().lines().map(line => "{line}")
}

// A row that has these in its columns.
pub fn row(one: Str, two: Str = "", three: Str = "") -> Text {
  "{one.pad_end(27)}{two.pad_end(27)}{three}".trim_end()
}

pub fn overflow(issue: Issue) -> Int { Layout(issue).overflows().sum(over => over.words) }

pub const items = "- cakes\n- plants\n- books\n- games\n- music\n- raffle\n- ponies\n"

pub const headline = "The Spring Fair returns to Elm Street"
pub const fair: Text = "# {headline}\n\n{items}"

pub fn rule(width: Int) -> Text { "=".repeat(width) }
