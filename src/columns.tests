import random
import ./issue { Article, Issue }
import ./layout { Layout }
import ./helpers/articles { headline, headline_and_items, items }
import ./helpers/building { at, in_columns, notice_of }
import ./helpers/printout { overflow, printed, row, rows_of, rule }
import ./helpers/random_issues { random_issue }
import ./helpers/typesetter

test "text runs down each column in turn, and continues from the foot of the last" {
  issue = in_columns(items, [at((2, 3), (1, 2)), at((1, 2), (1, 2), page: 2)])
  expect rows_of(issue)
    == [row("", "- cakes", "- books"), row("", "- plants", "       (To page 2: FAIR)")]
  expect rows_of(issue, 2) == [row("(From page 1: FAIR)", "- music"), row("- games", "- raffle")]
  expect overflow(Layout(issue)) == 2
}

test "the continuation lines skip a column that a notice covers" {
  var issue = in_columns(items, [at((1, 2), (1, 3)), at((1, 2), (1, 3), page: 2)])
  for area in [at((2, 2), (1, 3)), at((1, 1), (1, 3), page: 2)] {
    issue.put_notice(notice_of("", area))
  }

  expect rows_of(issue)[2].starts_with("       (To page 2: FAIR)")
  expect rows_of(issue, 2)[0].ends_with("+   (From page 1: FAIR)")
}

// The issue with a chain of wide frames in place of each frame that's in columns. They have the
// height at which that frame is set.
fn as_linked_frames(issue: Issue) -> Issue {
  var linked = copy issue
  set_as = Layout(issue).settings.flat_map(setting => setting.frames)
  for place, frame in issue.frame_areas() {
    if not set_as[place].is_in_columns { continue }
    parts = typesetter.columns_of(set_as[place])
    linked.switch_columns(frame)
    linked.reshape_frame(frame, parts[0])
    for index in 1..parts.size {
      linked.add_frame(parts[index])
      linked.link(parts[index - 1], parts[index])
    }
  }

  linked
}

// Each article opens with a word of plain text, so that none has a headline.
fn without_headlines(issue: Issue) -> Issue {
  var plain = copy issue
  for article in issue.articles() { plain.load(Article(article.file, "News\n{article.text}")) }
  plain
}

test "text treats each column as it treats a linked frame" (seed: u64) {
  var rng = random.new(seed)
  issue = without_headlines(random_issue(edit rng, tallest: [3, 20][rng.below(2)]))
  expect printed(issue) == printed(as_linked_frames(issue))
}

test "a frame that's one column wide prints the same in columns, even with a headline" (seed: u64) {
  var rng = random.new(seed)
  issue = random_issue(edit rng, tallest: [3, 20][rng.below(2)])
  var switched = copy issue
  for frame in issue.frame_areas().filter(area => area.width() == 24) {
    switched.switch_columns(frame)
  }

  expect printed(switched) == printed(issue)
}

test "the headline goes across the frame, and the columns start below its rule" {
  issue = in_columns(headline_and_items, [at((1, 3), (1, 3))])
  expect rows_of(issue) == [headline, rule(78), row("- cakes", "- plants", "- books")]
  expect overflow(Layout(issue)) == 8
}

test "if no column would hold text, the headline moves on with it" {
  small = at((1, 3), (1, 2))
  expect rows_of(in_columns(headline_and_items, [small])) == []
  expect overflow(Layout(in_columns(headline_and_items, [small]))) == 21

  rows = rows_of(in_columns(headline_and_items, [small, at((1, 2), (11, 16))]))
  expect rows[..12] == List.filled(10, Text()) + [headline, rule(51)]
  expect rows[12] == row("- cakes", "- music")
}

test "a frame with no room for a continuation line gives way only to one that holds the headline" {
  first = at((1, 3), (1, 3))
  expect rows_of(in_columns(headline_and_items, [first, at((1, 2), (1, 2), page: 2)]))[0]
    == headline

  issue = in_columns(headline_and_items, [first, at((1, 2), (1, 4), page: 2)])
  expect rows_of(issue) == []
  expect rows_of(issue, 2)
    == [headline, rule(51), row("- cakes", "- books"), row("- plants", "- games")]
}

test "a second heading straight after the headline stays within a column" {
  rows = rows_of(in_columns("# Fair\n# Stalls\n{items}", [at((1, 2), (1, 5))]))
  expect rows == [
    "Fair",
    rule(51),
    row("Stalls", "- plants"),
    row(rule(24), "- books"),
    row("- cakes", "- games"),
  ]
}

test "the headline and its rule step around a notice, and so does the first column" {
  var issue = in_columns(headline_and_items, [at((1, 3), (1, 4))])
  issue.put_notice(notice_of("Rain", at((1, 1), (1, 4))))
  expect rows_of(issue).map(line => "{line[24..]}") == [
    " {headline}",
    " {rule(53)}",
    row("   - cakes", "   - books"),
    row("   - plants", "   - games"),
  ]
}

test "an article that's only a heading is plain text" {
  expect rows_of(in_columns("# {headline}", [at((1, 2), (1, 1))]))
    == [row("The Spring Fair returns", "to Elm Street")]
}
