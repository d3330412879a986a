import random
import ./issue { Issue }
import ./helpers/articles { headline, headline_and_items }
import ./helpers/building { at, in_columns, notice_of }
import ./helpers/printout { row, rows_of, rule }
import ./helpers/random_issues { random_issue }

test "the columns are level in the frame where the article ends" {
  expect rows_of(in_columns(headline_and_items, [at((1, 3), (1, 20))])) == [
    headline,
    rule(78),
    row("- cakes", "- games", "- ponies"),
    row("- plants", "- music"),
    row("- books", "- raffle"),
  ]

  rows = rows_of(in_columns(headline_and_items, [at((1, 3), (1, 2)), at((1, 2), (11, 30))]))
  expect rows[..10].all(line => line.is_empty())
    and rows[10..] == [
      headline,
      rule(51),
      row("- cakes", "- music"),
      row("- plants", "- raffle"),
      row("- books", "- ponies"),
      row("- games"),
    ]
}

test "an earlier frame uses its full height, and the last is leveled below its continuation line" {
  issue = in_columns(headline_and_items, [at((1, 2), (1, 4)), at((1, 2), (1, 10), page: 2)])
  expect rows_of(issue)
    == [headline, rule(51), row("- cakes", "- books"), row("- plants", "       (To page 2: FAIR)")]
  expect rows_of(issue, 2)
    == [row("(From page 1: FAIR)", "- raffle"), row("- games", "- ponies"), row("- music")]
}

test "leveling leaves no heading at the foot of a column" {
  text = "# {headline}\n- cakes\n\n# Help wanted\n\n- tables\n- chairs"
  expect rows_of(in_columns(text, [at((1, 2), (1, 20))])) == [
    headline,
    rule(51),
    row("- cakes", "Help wanted"),
    row("", rule(24)),
    row("", "- tables"),
    row("", "- chairs"),
  ]
}

test "leveling allows for a notice" {
  var issue = in_columns(headline_and_items, [at((1, 3), (1, 20))])
  issue.put_notice(notice_of("Rain or shine", at((2, 2), (3, 5))))
  expect rows_of(issue)[2..] == [
    row("- cakes", "+----------------------+", "- raffle"),
    row("- plants", "|    Rain or shine     |", "- ponies"),
    row("- books", "+----------------------+"),
    row("- games", "- music"),
  ]
}

test "leveling doesn't go so far that an earlier frame would give up its text" {
  // At three rows, the first column would take "a" from the frame of one row.
  issue = in_columns("a\n# H\n- b\n- c", [at((1, 1), (1, 1)), at((1, 3), (2, 20))])
  expect rows_of(issue) == ["a", "H", rule(24), "- b", "- c"]
}

// The frame that holds each piece, of those that aren't left over.
fn Setting.holders(self) -> List<Size> {
  @flow.portions.flat_map(portion => portion.spots.map(_ => @rooms[portion.room].frame))
}

// Tries each height by really resizing the frame.
fn expect_least_height(issue: Issue, index: Size) {
  story = issue.stories[index]
  notices = issue.notices.map(notice => notice.area)
  holders = set(story.pieces(), story.frames, notices).holders()
  leveled = level(story.pieces(), story.frames, notices)
  expect leveled.holders() == holders

  var wanted = copy story.frames
  if holders.size == story.pieces().size
      and holders.last() is some(last)
      and wanted[last].is_in_columns {
    frame = story.frames[last].area
    for bottom in reverse frame.top + 1..frame.bottom {
      var resized = copy issue
      resized.reshape_frame(frame, Area { ..frame, bottom })
      frames = resized.stories[index].frames
      if set(story.pieces(), frames, notices).holders() == holders { wanted = frames }
    }
  }

  expect leveled.frames == wanted
}

test "the last frame is set at the least height that moves no word" (seed: u64) {
  set_time_limit(120s)
  var rng = random.new(seed)
  issue =
    random_issue(edit rng, tallest: [6, 28][rng.below(2)], most_words: [20, 120][rng.below(2)])
  for index in 0..issue.stories.size { expect_least_height(issue, index) }
}
