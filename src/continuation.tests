import io
import random
import ./app { App }
import ./folder { Home }
import ./issue { Article }
import ./helpers/articles { fair_with_races, items }
import ./helpers/building { add_story, at, issue_with, notice_of }
import ./helpers/keyboard { down, enter, right }
import ./helpers/printout { printed, row, rows_of }
import ./helpers/screen_check { expect_screen_matches_print }
import ./helpers/session { exported, june_folder, press }
import ./helpers/typesetter

with Fs, Disk, FileInfo, FileControl = june_folder()

test "an article continues on another page, and the lines follow when pages are added" {
  var issue = issue_with(fair_with_races, [at((1, 1), (1, 5)), at((1, 1), (1, 9), page: 2)])
  issue.insert_page_after(1)
  expect rows_of(issue) == [
    "Street fair",
    "========================",
    "The fair returns to Elm",
    "Street on Saturday, with",
    "       (To page 3: FAIR)",
  ]
  expect rows_of(issue, 3)
    == ["(From page 1: FAIR)", "a band, a pie stall and", "races for the children."]
}

// An issue in which each file's items jump from page 1 to page 2, in a column of their own.
fn with_jumps(files: [Str]) -> Issue {
  var issue = Issue.new(2)
  for index, file in files {
    column = (index + 1, index + 1)
    add_story(edit issue, file, items, [at(column, (1, 3)), at(column, (1, 10), page: 2)])
  }

  issue
}

test "two stories that jump to the same page each have their name, on the screen and in the export" {
  var app = App(with_jumps(["fair.txt", "garden.txt"]), Home("june"))
  expect rows_of(app.editor.issue()) == [
    row("- cakes", "- cakes"),
    row("- plants", "- plants"),
    row("(To page 2: FAIR)".pad_start(24), "(To page 2: GARDEN)".pad_start(24)),
  ]
  expect rows_of(app.editor.issue(), 2)
    == [row("(From page 1: FAIR)", "(From page 1: GARDEN)")]
      + items.lines()[2..].map(item => row(item, item))

  expect_screen_matches_print(edit app)
  _ = press(edit app, "]e")
  expect_screen_matches_print(edit app)
  expect exported() == printed(app.editor.issue())
}

// The continuation lines of an issue that has one article, in the order of its pages.
fn App.continuation_lines(self) -> List<Text> {
  rows = printed(@editor.issue()).replace("\x0c", "").lines().map(line => "{line.trim()}")
  rows.filter(line => line.starts_with("(")).map(line => "{line.cut(')').0})")
}

test "every line of a chain names the article that's poured into it, until that's undone" {
  issue = issue_with(items, [1, 2, 3].map(page => at((1, 1), (1, 4), page)))
  expect rows_of(issue) == ["- cakes", "- plants", "- books", "       (To page 2: FAIR)"]
  expect rows_of(issue, 2)
    == ["(From page 1: FAIR)", "- games", "- music", "       (To page 3: FAIR)"]
  expect rows_of(issue, 3) == ["(From page 2: FAIR)", "- raffle", "- ponies"]

  io.save("june/garden.txt", items)
  var app = App(issue, Home("june"))
  _ = press(edit app, "a" + down + enter)
  expect app.continuation_lines() == [
    "(To page 2: GARDEN)",
    "(From page 1: GARDEN)",
    "(To page 3: GARDEN)",
    "(From page 2: GARDEN)",
  ]

  _ = press(edit app, "u")
  expect app.continuation_lines()
    == ["(To page 2: FAIR)", "(From page 1: FAIR)", "(To page 3: FAIR)", "(From page 2: FAIR)"]
}

test "each end of a jump is cut to the room that it has" {
  var app = App(with_jumps(["library-news-for-march.txt"]), Home("june"))
  expect app.continuation_lines() == ["(To page 2: LIBRARY-NEW)", "(From page 1: LIBRARY-N)"]
  page_one = rows_of(app.editor.issue())

  _ = press(edit app, "]s" + right + enter)
  expect rows_of(app.editor.issue(), 2)[0] == "(From page 1: LIBRARY-NEWS-FOR-MARCH)"
  expect rows_of(app.editor.issue()) == page_one

  _ = press(edit app, "c")
  expect app.continuation_lines() == ["(To page 2: LIBRARY-NEW)", "(From page 1: LIBRARY-N)"]
}

test "a name keeps its accents, spaces and dots, and is cut by its cells" {
  (file, to, from) = each(
    ("Café 2.TXT", "     (To page 2: CAFÉ 2)", "(From page 1: CAFÉ 2)"),
    ("fair.v2.txt", "    (To page 2: FAIR.V2)", "(From page 1: FAIR.V2)"),
    ("町内会のお知らせ.txt", " (To page 2: 町内会のお)", "(From page 1: 町内会の)"),
    ("mardi-cafe\u{301}s.txt", "(To page 2: MARDI-CAFE\u{301}S)", "(From page 1: MARDI-CAF)"),
    (
      "spring-👨\u{200d}👩\u{200d}👧👍🏽.txt",
      "(To page 2: SPRING-👨\u{200d}👩\u{200d}👧👍🏽)",
      "(From page 1: SPRING-👨\u{200d}👩\u{200d}👧)",
    ),
  )

  var app = App(with_jumps([file]), Home("june"))
  expect rows_of(app.editor.issue())[2] == to and rows_of(app.editor.issue(), 2)[0] == from
  expect_screen_matches_print(edit app)
}

// A notice with no text, which leaves this many cells of the first column from a row on.
fn notice_leaving(width: Int, row: Int, page: Page) -> Notice {
  notice_of("", Area { ..at((1, 2), (row, row), page), left: width + 1 })
}

test "a continuation line is shortened to fit beside a notice, even for the last page" {
  chain = [at((1, 1), (1, 4), page: 9999), at((1, 1), (1, 4), page: 9998), at((1, 1), (1, 9))]
  var issue = issue_with(fair_with_races, chain)
  issue.put_notice(notice_leaving(12, row: 4, page: 9999))
  issue.put_notice(notice_leaving(12, row: 1, page: 9998))
  expect rows_of(issue, 9999)[3].starts_with("  To p. 9998 +")
  expect rows_of(issue, 9998)[0].starts_with("From p. 9999 +")
}

// The two ends of a jump between pages, each of which has this many cells beside a notice.
fn narrow_lines(from: Page, to: Page, width: Int) -> (Text, Text) {
  var issue = issue_with(fair_with_races, [at((1, 1), (1, 4), from), at((1, 1), (1, 9), to)])
  issue.put_notice(notice_leaving(width, row: 4, page: from))
  issue.put_notice(notice_leaving(width, row: 1, page: to))
  (rows_of(issue, from)[3][..width], rows_of(issue, to)[0][..width])
}

test "a narrow line loses the name, then the space, then the colon" {
  expect narrow_lines(1, 2, 19) == ("  (To page 2: FAIR)", "(From page 1: FAIR)")
  expect narrow_lines(1, 2, 18) == (" (To page 2: FAIR)", "(From page 1: FAI)")
  expect narrow_lines(1, 2, 15) == ("(To page 2: FA)", "(From page 1: )")
  expect narrow_lines(1, 2, 14) == ("(To page 2: F)", "(From page 1:)")
  expect narrow_lines(1, 2, 13) == ("(To page 2: )", "(From page 1)")
}

test "a narrow line never loses a digit of its page's number" {
  expect narrow_lines(1, 2, 12) == ("(To page 2:)", "From p. 1   ")
  expect narrow_lines(12, 123, 14) == ("(To page 123:)", "(From page 12)")
  expect narrow_lines(12, 123, 13) == ("(To page 123)", "From p. 12   ")
  expect narrow_lines(12, 123, 12) == ("   To p. 123", "From p. 12  ")
}

// Only the lines in the first column may differ, and they have to leave the second where it is.
fn expect_name_moves_nothing(name: Str) {
  var named = App(with_jumps(["{name}.txt", "garden.TXT"]), Home("june"))
  var plain = App(with_jumps(["fair.txt", "garden.TXT"]), Home("june"))
  for (page, line) in [(1, 2), (2, 0)] {
    var rows = rows_of(named.editor.issue(), page), wanted = rows_of(plain.editor.issue(), page)
    beside = wanted.remove(line)[24..]
    expect rows.remove(line).strip_suffix(beside) is some(own) and unicode.display_width(own) == 24
    expect rows == wanted

    var screen = press(edit named, ""), usual = press(edit plain, "")
    expect screen.remove(line + 1).contains(beside.trim())
    usual.remove(line + 1)
    expect screen[..20] == usual[..20]
    _ = (press(edit named, "]"), press(edit plain, "]"))
  }
}

test "no name moves a word" (name: Text) { expect_name_moves_nothing(name) }

test "no name moves a word, even one that breaks lines or joins the characters around it" {
  odd = each(
    "\n",
    "\x0c",
    "\t",
    "\u{301}",
    "\u{200b}",
    "\u{600}",
    "\u{1f3fd}",
    "👨\u{200d}",
    "क्षि",
    "🇫",
  )
  expect_name_moves_nothing(odd.repeat(each(1, 30)))
}

// These join their neighbors, or change how wide those are.
const joiners = "a #1\u{301}\u{200d}\u{fe0f}\u{fe0e}\u{20e3}\u{600}\u{d4e}\u{1f3fd}👨❤🇫क\u{94d}\u{93f}日\u{1100}\u{1161}"

test "a line is cut as the model's is at every width, whatever joins in the name" (seed: u64) {
  var rng = random.new(seed), file = Text()
  chars = joiners.char_list()
  for _ in 0..rng.below(20) { file.push_char(chars[rng.below(chars.size)]) }
  file.add(".txt")
  (way, page) = (["From", "To"][rng.below(2)], [1, 12, 123, 9999][rng.below(4)])
  for width in 12..=40 {
    continuation = Continuation { slot: Span { row: 0, left: 0, right: width }, page }
    expect continuation_line(way, continuation, Article(file, "").name)
      == typesetter.continuation_line(way, page, file, width)
  }
}
