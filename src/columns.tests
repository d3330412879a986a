import random
import ./issue { Article, Issue }
import ./layout { Layout }
import ./notice { Notice }
import ./printing
import ./random_issues { random_issue }
import ./typesetter

// Columns and rows count from 1 here, and both ends are included.
fn at(columns: (Int, Int), rows: (Int, Int), page: Int = 1) -> Area {
  left = 27 * (columns.0 - 1)
  Area { page, left, right: 27 * columns.1 - 3, top: rows.0 - 1, bottom: rows.1 }
}

// An issue of two pages, with one article in a chain of frames that are all in columns.
fn in_columns(text: Str, chain: [Area]) -> Issue {
  var issue = Issue.new(2)
  for position, frame in chain {
    issue.add_frame(frame)
    issue.switch_columns(frame)
    if position > 0 { issue.link(chain[position - 1], frame) }
  }

  issue.load(Article("fair.txt", text))
  issue.pour_into("fair.txt", chain[0])
  issue
}

fn printed(issue: Issue) -> Text { printing.issue_text(Layout(issue)) }

// A page's rows, down to the last that has anything on it.
fn rows_of(issue: Issue, page: Int = 1) -> List<Text> {
  sheet = printed(issue).split('\x0c').map(part => "{part}")[page - 1]
  sheet.lines()[..58].join("\n").trim_end().lines().map(line => "{line}")
}

// A row that has these in its columns.
fn row(one: Str, two: Str = "", three: Str = "") -> Text {
  "{one.pad_end(27)}{two.pad_end(27)}{three}".trim_end()
}

fn overflow(issue: Issue) -> Int { Layout(issue).overflows().sum(over => over.words) }

const items = "- cakes\n- plants\n- books\n- games\n- music\n- raffle\n- ponies\n"

test "text runs down each column in turn, and continues from the foot of the last" {
  issue = in_columns(items, [at((2, 3), (1, 2)), at((1, 2), (1, 2), page: 2)])
  expect rows_of(issue)
    == [row("", "- cakes", "- books"), row("", "- plants", "   (Continued on page 2)")]
  expect rows_of(issue, 2)
    == [row("(Continued from page 1)", "- music"), row("- games", "- raffle")]
  expect overflow(issue) == 2
}

test "the continuation lines skip a column that a notice covers" {
  var issue = in_columns(items, [at((1, 2), (1, 3)), at((1, 2), (1, 3), page: 2)])
  for area in [at((2, 2), (1, 3)), at((1, 1), (1, 3), page: 2)] {
    issue.put_notice(Notice.fit("", area) else panic("it fits"))
  }

  expect rows_of(issue)[2].starts_with("   (Continued on page 2)")
  expect rows_of(issue, 2)[0].ends_with("+   (Continued from page 1)")
}

// The issue with a chain of wide frames in place of each frame that's in columns.
fn as_linked_frames(issue: Issue) -> Issue {
  var linked = copy issue
  for frame in issue.frames().filter(area => issue.frame_at(area).is_in_columns) {
    parts = typesetter.columns_of(issue.frame_at(frame))
    linked.switch_columns(frame)
    linked.reshape_frame(frame, parts[0])
    for index in 1..parts.size {
      linked.add_frame(parts[index])
      linked.link(parts[index - 1], parts[index])
    }
  }

  linked
}

test "text treats each column as it treats a linked frame" (seed: u64) {
  var rng = random.new(seed)
  issue = random_issue(edit rng, tallest: [3, 20][rng.below(2)])
  expect printed(issue) == printed(as_linked_frames(issue))
}
