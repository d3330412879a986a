// A Session runs the view with no terminal.
import io
import random
import unicode
import ./folder { Home }
import ./helpers/articles { items }
import ./helpers/building { add_story, at, issue_with }
import ./helpers/keyboard { add_lost_cat, down, enter, escape, home, place_fair, right, shift_down }
import ./helpers/printout { printed, row, rows_of }
import ./helpers/random_issues { random_issue }
import ./helpers/screen_check { expect_screen_matches_print }
import ./helpers/session { exported, june_folder, new_app, press, render }

with Fs, Disk, FileInfo, FileControl = june_folder()

test "the page scrolls to keep the cursor on a small screen" {
  var app = new_app()
  screen = render(edit app, shift_down.repeat(20) + right + right, (30, 10))
  expect app.editor.cursor.row == 57
  expect screen.runs().any(row => row.any(run => run.style.reverse and run.text.size == 24))
}

test "the warning stays in sight while a dialog is open" {
  var app = new_app()
  screen = press(edit app, "a" + enter + enter + "xa")
  expect screen[0].contains("OVERFLOW: 17 words")
  expect screen.any(line => line.contains("17 words over, not on a page"))
}

test "one word too many is shown on the top line, at the end of the chain and in the lists" {
  Fs.files["june/fair.txt"] = copy "Streetfair2027Saturday ".repeat(3).bytes
  var app = new_app()
  typed = "a" + enter + home + enter + "l" + right + enter + home + enter
  screen = render(edit app, typed, (132, 40))
  lines = screen.text().lines()
  expect lines[0] == "Page 1 of 1   OVERFLOW: 1 word (fair.txt 1)"
  expect lines[1].starts_with("1Streetfair2027Saturday  » 2Streetfair2027Saturday  +")
  expect screen.runs()[1].any(run => run.text == "+" and run.style.color == :red)
  expect screen.text().contains("1 word over, page 1")
  expect press(edit app, "a").any(line => line.contains("1 word over, page 1"))
}

test "the top line still warns when a notice hides the red +" {
  var app = new_app()
  screen = press(edit app, place_fair + add_lost_cat + right.repeat(16) + down + down + enter)
  expect screen[0].contains("OVERFLOW") and screen[4].contains("|       Lost cat       |")
}

test "? lists the keys, and so does a wide screen" {
  var app = new_app()
  expect press(edit app, "?").any(line => line.contains("link a frame onward, or break after it"))
  expect not press(edit app, escape).any(line => line.contains("link a frame"))

  wide = render(edit app, place_fair, (132, 40)).text()
  expect wide.contains("link a frame onward") and wide.contains("6 words over, page 1")
}

test "the whole list of keys fits 80 by 24, clear of the top line and the status line" {
  var app = new_app()
  screen = press(edit app, "?")[1..22].join("\n")
  expect screen.contains("Keys (Esc closes this)") and screen.contains("the layout saves itself")
  expect screen.contains("c        set a frame in columns, or wide again")
  expect screen.contains("t        fit a frame's height to its text")
}

test "a narrow screen still shows the files' names and the overflow" {
  var app = new_app()
  screen = render(edit app, place_fair + "a", (40, 12)).text()
  expect screen.contains("hedges.TXT") and screen.contains("OVERFLOW: 6 words")
}

// An issue in which each file's items jump from page 1 to page 2, in a column of their own.
fn with_jumps(files: [Str]) -> Issue {
  var issue = Issue.new(2)
  for index, file in files {
    column = (index + 1, index + 1)
    add_story(edit issue, file, items, [at(column, (1, 3)), at(column, (1, 10), page: 2)])
  }

  issue
}

test "two stories that jump to the same page each have their name, on the screen and in the export" {
  var app = App(with_jumps(["fair.txt", "garden.txt"]), Home("june"))
  expect rows_of(app.editor.issue()) == [
    row("- cakes", "- cakes"),
    row("- plants", "- plants"),
    row("(To page 2: FAIR)".pad_start(24), "(To page 2: GARDEN)".pad_start(24)),
  ]
  expect rows_of(app.editor.issue(), 2)
    == [row("(From page 1: FAIR)", "(From page 1: GARDEN)")]
      + items.lines()[2..].map(item => row(item, item))

  expect_screen_matches_print(edit app)
  _ = press(edit app, "]e")
  expect_screen_matches_print(edit app)
  expect exported() == printed(app.editor.issue())
}

// The continuation lines of an issue that has one article, in the order of its pages.
fn App.continuation_lines(self) -> List<Text> {
  rows = printed(@editor.issue()).replace("\x0c", "").lines().map(line => "{line.trim()}")
  rows.filter(line => line.starts_with("(")).map(line => "{line.cut(')').0})")
}

test "each end of a jump is cut to the room that it has" {
  var app = App(with_jumps(["library-news-for-march.txt"]), Home("june"))
  expect app.continuation_lines() == ["(To page 2: LIBRARY-NEW)", "(From page 1: LIBRARY-N)"]
  page_one = rows_of(app.editor.issue())

  _ = press(edit app, "]s" + right + enter)
  expect rows_of(app.editor.issue(), 2)[0] == "(From page 1: LIBRARY-NEWS-FOR-MARCH)"
  expect rows_of(app.editor.issue()) == page_one

  _ = press(edit app, "c")
  expect app.continuation_lines() == ["(To page 2: LIBRARY-NEW)", "(From page 1: LIBRARY-N)"]
}

test "a name keeps its accents, spaces and dots, and is cut by its cells" {
  (file, to, from) = each(
    ("Café 2.TXT", "     (To page 2: CAFÉ 2)", "(From page 1: CAFÉ 2)"),
    ("fair.v2.txt", "    (To page 2: FAIR.V2)", "(From page 1: FAIR.V2)"),
    ("町内会のお知らせ.txt", " (To page 2: 町内会のお)", "(From page 1: 町内会の)"),
    ("mardi-cafe\u{301}s.txt", "(To page 2: MARDI-CAFE\u{301}S)", "(From page 1: MARDI-CAF)"),
    (
      "spring-👨\u{200d}👩\u{200d}👧👍🏽.txt",
      "(To page 2: SPRING-👨\u{200d}👩\u{200d}👧👍🏽)",
      "(From page 1: SPRING-👨\u{200d}👩\u{200d}👧)",
    ),
  )

  var app = App(with_jumps([file]), Home("june"))
  expect rows_of(app.editor.issue())[2] == to and rows_of(app.editor.issue(), 2)[0] == from
  expect_screen_matches_print(edit app)
}

// Only the lines in the first column may differ, and they have to leave the second where it is.
fn expect_name_moves_nothing(name: Str) {
  var named = App(with_jumps(["{name}.txt", "garden.TXT"]), Home("june"))
  var plain = App(with_jumps(["fair.txt", "garden.TXT"]), Home("june"))
  for (page, line) in [(1, 2), (2, 0)] {
    var rows = rows_of(named.editor.issue(), page), wanted = rows_of(plain.editor.issue(), page)
    beside = wanted.remove(line)[24..]
    expect rows.remove(line).strip_suffix(beside) is some(own) and unicode.display_width(own) == 24
    expect rows == wanted

    var screen = press(edit named, ""), usual = press(edit plain, "")
    expect screen.remove(line + 1).contains(beside.trim())
    usual.remove(line + 1)
    expect screen[..20] == usual[..20]
    _ = (press(edit named, "]"), press(edit plain, "]"))
  }
}

test "no name moves a word" (name: Text) { expect_name_moves_nothing(name) }

test "no name moves a word, even one that breaks lines or joins the characters around it" {
  odd = each(
    "\n",
    "\x0c",
    "\t",
    "\u{301}",
    "\u{200b}",
    "\u{600}",
    "\u{1f3fd}",
    "👨\u{200d}",
    "क्षि",
    "🇫",
  )
  expect_name_moves_nothing(odd.repeat(each(1, 30)))
}

test "every line of a chain names the article that's poured into it, until that's undone" {
  issue = issue_with(items, [1, 2, 3].map(page => at((1, 1), (1, 4), page)))
  expect rows_of(issue) == ["- cakes", "- plants", "- books", "       (To page 2: FAIR)"]
  expect rows_of(issue, 2)
    == ["(From page 1: FAIR)", "- games", "- music", "       (To page 3: FAIR)"]
  expect rows_of(issue, 3) == ["(From page 2: FAIR)", "- raffle", "- ponies"]

  io.save("june/garden.txt", items)
  var app = App(issue, Home("june"))
  _ = press(edit app, "a" + down + enter)
  expect app.continuation_lines() == [
    "(To page 2: GARDEN)",
    "(From page 1: GARDEN)",
    "(To page 3: GARDEN)",
    "(From page 2: GARDEN)",
  ]

  _ = press(edit app, "u")
  expect app.continuation_lines()
    == ["(To page 2: FAIR)", "(From page 1: FAIR)", "(To page 3: FAIR)", "(From page 2: FAIR)"]
}

test "the screen shows the printed page and every overflow, wherever the cursor is" (seed: u64) {
  set_time_limit(120s)
  var rng = random.new(seed), app = App(random_issue(edit rng), Home("june"))
  frames = app.editor.issue().frames()
  if frames.is_empty() { return }
  frame = frames[rng.below(frames.size)]
  for _ in 1..frame.page { app.editor.turn_page(1) }
  app.editor.move_cursor(rng.below(3), frame.top + rng.below(frame.height()))
  expect_screen_matches_print(edit app)
}
