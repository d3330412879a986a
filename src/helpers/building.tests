// Builds issues directly, with no keys.
import ../grid { Area }
import ../issue { Article, Issue }
import ../notice { Notice }

// Columns and rows count from 1 here, as they do on the screen, and both ends are included.
pub fn at(columns: (Int, Int), rows: (Int, Int), page: Int = 1) -> Area {
  left = 27 * (columns.0 - 1)
  Area { page, left, right: 27 * columns.1 - 3, top: rows.0 - 1, bottom: rows.1 }
}

// Adds a chain of wide frames, and pours an article into it.
pub fn add_story(edit issue: Issue, file: Str, text: Str, chain: [Area]) {
  for position, frame in chain {
    issue.add_frame(frame)
    if position > 0 { issue.link(chain[position - 1], frame) }
  }

  issue.load(Article(file, text))
  issue.pour_into(file, chain[0])
}

// An issue with the text as fair.txt in a chain of wide frames, and as many pages as those need.
pub fn issue_with(text: Str, chain: [Area]) -> Issue {
  var issue = Issue.new(chain.map(frame => frame.page).max() else 1)
  add_story(edit issue, "fair.txt", text, chain)
  issue
}

// The same, with every frame in columns.
pub fn in_columns(text: Str, chain: [Area]) -> Issue {
  var issue = issue_with(text, chain)
  for frame in chain { issue.switch_columns(frame) }
  issue
}

pub fn notice_of(text: Str, area: Area) -> Notice { Notice.fit(text, area) else panic("it fits") }
