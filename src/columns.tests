import random
import ./issue { Article, Issue }
import ./layout { Layout }
import ./notice { Notice }
import ./printing
import ./random_issues { random_issue }
import ./typesetter

// Columns and rows count from 1 here, and both ends are included.
fn at(columns: (Int, Int), rows: (Int, Int), page: Int = 1) -> Area {
  left = 27 * (columns.0 - 1)
  Area { page, left, right: 27 * columns.1 - 3, top: rows.0 - 1, bottom: rows.1 }
}

// An issue of two pages, with one article in a chain of frames that are all in columns.
fn in_columns(text: Str, chain: [Area]) -> Issue {
  var issue = Issue.new(2)
  for position, frame in chain {
    issue.add_frame(frame)
    issue.switch_columns(frame)
    if position > 0 { issue.link(chain[position - 1], frame) }
  }

  issue.load(Article("fair.txt", text))
  issue.pour_into("fair.txt", chain[0])
  issue
}

fn printed(issue: Issue) -> Text { printing.issue_text(Layout(issue)) }

// A page's rows, down to the last that has anything on it.
fn rows_of(issue: Issue, page: Int = 1) -> List<Text> {
  sheet = printed(issue).split('\x0c').map(part => "{part}")[page - 1]
  sheet.lines()[..58].join("\n").trim_end().lines().map(line => "{line}")
}

// A row that has these in its columns.
fn row(one: Str, two: Str = "", three: Str = "") -> Text {
  "{one.pad_end(27)}{two.pad_end(27)}{three}".trim_end()
}

fn overflow(issue: Issue) -> Int { Layout(issue).overflows().sum(over => over.words) }

const items = "- cakes\n- plants\n- books\n- games\n- music\n- raffle\n- ponies\n"

test "text runs down each column in turn, and continues from the foot of the last" {
  issue = in_columns(items, [at((2, 3), (1, 2)), at((1, 2), (1, 2), page: 2)])
  expect rows_of(issue)
    == [row("", "- cakes", "- books"), row("", "- plants", "   (Continued on page 2)")]
  expect rows_of(issue, 2)
    == [row("(Continued from page 1)", "- music"), row("- games", "- raffle")]
  expect overflow(issue) == 2
}

test "the continuation lines skip a column that a notice covers" {
  var issue = in_columns(items, [at((1, 2), (1, 3)), at((1, 2), (1, 3), page: 2)])
  for area in [at((2, 2), (1, 3)), at((1, 1), (1, 3), page: 2)] {
    issue.put_notice(Notice.fit("", area) else panic("it fits"))
  }

  expect rows_of(issue)[2].starts_with("   (Continued on page 2)")
  expect rows_of(issue, 2)[0].ends_with("+   (Continued from page 1)")
}

// The issue with a chain of wide frames in place of each frame that's in columns.
fn as_linked_frames(issue: Issue) -> Issue {
  var linked = copy issue
  for frame in issue.frames().filter(area => issue.frame_at(area).is_in_columns) {
    parts = typesetter.columns_of(issue.frame_at(frame))
    linked.switch_columns(frame)
    linked.reshape_frame(frame, parts[0])
    for index in 1..parts.size {
      linked.add_frame(parts[index])
      linked.link(parts[index - 1], parts[index])
    }
  }

  linked
}

// Each article opens with a word of plain text, so that none has a headline.
fn without_headlines(issue: Issue) -> Issue {
  var plain = copy issue
  for article in issue.articles() { plain.load(Article(article.file, "News\n{article.text}")) }
  plain
}

test "text treats each column as it treats a linked frame" (seed: u64) {
  var rng = random.new(seed)
  issue = without_headlines(random_issue(edit rng, tallest: [3, 20][rng.below(2)]))
  expect printed(issue) == printed(as_linked_frames(issue))
}

test "a frame that's one column wide prints the same in columns, even with a headline" (seed: u64) {
  var rng = random.new(seed)
  issue = random_issue(edit rng, tallest: [3, 20][rng.below(2)])
  var switched = copy issue
  for frame in issue.frames().filter(area => area.width() == 24) { switched.switch_columns(frame) }
  expect printed(switched) == printed(issue)
}

const headline = "The Spring Fair returns to Elm Street"
const fair: Text = "# {headline}\n\n{items}"

fn rule(width: Int) -> Text { "=".repeat(width) }

test "the headline goes across the frame, and the columns start below its rule" {
  issue = in_columns(fair, [at((1, 3), (1, 3))])
  expect rows_of(issue) == [headline, rule(78), row("- cakes", "- plants", "- books")]
  expect overflow(issue) == 8
}

test "if no column would hold text, the headline moves on with it" {
  small = at((1, 3), (1, 2))
  expect rows_of(in_columns(fair, [small])) == [] and overflow(in_columns(fair, [small])) == 21

  rows = rows_of(in_columns(fair, [small, at((1, 2), (11, 16))]))
  expect rows[..12] == List.filled(10, Text()) + [headline, rule(51)]
  expect rows[12] == row("- cakes", "- music")
}

test "a frame with no room for a continuation line gives way only to one that holds the headline" {
  first = at((1, 3), (1, 3))
  expect rows_of(in_columns(fair, [first, at((1, 2), (1, 2), page: 2)]))[0] == headline

  issue = in_columns(fair, [first, at((1, 2), (1, 4), page: 2)])
  expect rows_of(issue) == []
  expect rows_of(issue, 2)
    == [headline, rule(51), row("- cakes", "- books"), row("- plants", "- games")]
}

test "a second heading straight after the headline stays within a column" {
  rows = rows_of(in_columns("# Fair\n# Stalls\n{items}", [at((1, 2), (1, 5))]))
  expect rows == [
    "Fair",
    rule(51),
    row("Stalls", "- plants"),
    row(rule(24), "- books"),
    row("- cakes", "- games"),
  ]
}

test "the headline and its rule step around a notice, and so does the first column" {
  var issue = in_columns(fair, [at((1, 3), (1, 4))])
  issue.put_notice(Notice.fit("Rain", at((1, 1), (1, 4))) else panic("it fits"))
  expect rows_of(issue).map(line => "{line[24..]}") == [
    " {headline}",
    " {rule(53)}",
    row("   - cakes", "   - books"),
    row("   - plants", "   - games"),
  ]
}

test "an article that's only a heading is plain text" {
  expect rows_of(in_columns("# {headline}", [at((1, 2), (1, 1))]))
    == [row("The Spring Fair returns", "to Elm Street")]
}
