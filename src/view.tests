// A Session runs the view with no terminal.
import io
import random
import unicode
import ./folder { Home }
import ./helpers/articles { items, street_fair }
import ./helpers/building { add_story, at, issue_with }
import ./helpers/keyboard {
  add_lost_cat, down, end, enter, escape, home, moves, place_fair, right, shift_down,
}
import ./helpers/printout { printed, row, rows_of }
import ./helpers/random_issues { random_issue }
import ./helpers/screen_check { expect_screen_matches_print }
import ./helpers/session { expect_is_saved, exported, june_folder, new_app, press, render }

with Fs, Disk, FileInfo, FileControl = june_folder()

test "the page scrolls to keep the cursor on a small screen" {
  var app = new_app()
  screen = render(edit app, shift_down.repeat(20) + right + right, (30, 10))
  expect app.editor.cursor.row == 57
  expect screen.runs().any(row => row.any(run => run.style.reverse and run.text.size == 24))
}

test "the warning stays in sight while a dialog is open" {
  var app = new_app()
  screen = press(edit app, "a" + enter + enter + "xa")
  expect screen[0].contains("OVERFLOW: 17 words")
  expect screen.any(line => line.contains("17 words over, not on a page"))
}

test "one word too many is shown on the top line, at the end of the chain and in the lists" {
  Fs.files["june/fair.txt"] = copy "Streetfair2027Saturday ".repeat(3).bytes
  var app = new_app()
  typed = "a" + enter + home + enter + "l" + right + enter + home + enter
  screen = render(edit app, typed, (132, 40))
  lines = screen.text().lines()
  expect lines[0] == "Page 1 of 1   OVERFLOW: 1 word (fair.txt 1)"
  expect lines[1].starts_with("1Streetfair2027Saturday  » 2Streetfair2027Saturday  +")
  expect screen.runs()[1].any(run => run.text == "+" and run.style.color == :red)
  expect screen.text().contains("1 word over, page 1")
  expect press(edit app, "a").any(line => line.contains("1 word over, page 1"))
}

test "the top line still warns when a notice hides the red +" {
  var app = new_app()
  screen = press(edit app, place_fair + add_lost_cat + right.repeat(16) + down + down + enter)
  expect screen[0].contains("OVERFLOW") and screen[4].contains("|       Lost cat       |")
}

test "saving and exporting write their two files and no other, whatever an article is called" {
  for file in ["export.txt", "issue.txt"] { Fs.files["june/{file}"] = copy street_fair.bytes }
  before = copy Fs.files
  var app = new_app()
  _ = press(edit app, "a" + enter + enter + "pa" + down.repeat(3) + enter + enter + "reax" + escape)
  app.save()
  expect app.editor.issue().articles().map(article => article.file) == ["issue.txt"]
  expect Fs.files.swap_remove("june/issue.json") is not none
  expect Fs.files.swap_remove("june/export/issue.txt") is not none
  expect Fs.files == before
}

test "a folder that's renamed while it's open isn't made again under its old name" {
  var app = new_app()
  io.rename("june", "summer")
  _ = press(edit app, "pe")
  app.save()
  expect not io.exists("june")
  expect press(edit app, "").any(line => line.contains("NOT SAVED"))
}

test "the layout isn't saved over another issue that has taken the folder's name" {
  var app = new_app()
  io.rename("june", "summer")
  io.make_folders("june")
  io.save("june/issue.json", "another layout")
  _ = press(edit app, "p")
  app.save()
  expect io.read_text("june/issue.json") == "another layout"
}

test "leaving with no change writes nothing if the folder has been moved" {
  var app = new_app()
  _ = press(edit app, "p")
  app.save()
  if each(true, false) { io.remove("june/issue.json") }
  io.rename("june", "summer")
  if each(true, false) { io.make_folders("june") }
  before = copy Fs.files
  _ = press(edit app, "q")
  expect Fs.files == before and app.save_error is none
}

test "? lists the keys, and so does a wide screen" {
  var app = new_app()
  expect press(edit app, "?").any(line => line.contains("link a frame onward, or break after it"))
  expect not press(edit app, escape).any(line => line.contains("link a frame"))

  wide = render(edit app, place_fair, (132, 40)).text()
  expect wide.contains("link a frame onward") and wide.contains("6 words over, page 1")
}

test "the whole list of keys fits 80 by 24, clear of the top line and the status line" {
  var app = new_app()
  screen = press(edit app, "?")[1..22].join("\n")
  expect screen.contains("Keys (Esc closes this)") and screen.contains("the layout saves itself")
  expect screen.contains("c        set a frame in columns, or wide again")
  expect screen.contains("t        fit a frame's height to its text")
}

test "a narrow screen still shows the files' names and the overflow" {
  var app = new_app()
  screen = render(edit app, place_fair + "a", (40, 12)).text()
  expect screen.contains("hedges.TXT") and screen.contains("OVERFLOW: 6 words")
}

// An issue in which each file's items jump from page 1 to page 2, in a column of their own.
fn with_jumps(files: [Str]) -> Issue {
  var issue = Issue.new(2)
  for index, file in files {
    column = (index + 1, index + 1)
    add_story(edit issue, file, items, [at(column, (1, 3)), at(column, (1, 10), page: 2)])
  }

  issue
}

test "two stories that jump to the same page each have their name, on the screen and in the export" {
  var app = App(with_jumps(["fair.txt", "garden.txt"]), Home("june"))
  expect rows_of(app.editor.issue()) == [
    row("- cakes", "- cakes"),
    row("- plants", "- plants"),
    row("(To page 2: FAIR)".pad_start(24), "(To page 2: GARDEN)".pad_start(24)),
  ]
  expect rows_of(app.editor.issue(), 2)
    == [row("(From page 1: FAIR)", "(From page 1: GARDEN)")]
      + items.lines()[2..].map(item => row(item, item))

  expect_screen_matches_print(edit app)
  _ = press(edit app, "]e")
  expect_screen_matches_print(edit app)
  expect exported() == printed(app.editor.issue())
}

// The continuation lines of an issue that has one article, in the order of its pages.
fn App.continuation_lines(self) -> List<Text> {
  rows = printed(@editor.issue()).replace("\x0c", "").lines().map(line => "{line.trim()}")
  rows.filter(line => line.starts_with("(")).map(line => "{line.cut(')').0})")
}

test "each end of a jump is cut to the room that it has" {
  var app = App(with_jumps(["library-news-for-march.txt"]), Home("june"))
  expect app.continuation_lines() == ["(To page 2: LIBRARY-NEW)", "(From page 1: LIBRARY-N)"]
  page_one = rows_of(app.editor.issue())

  _ = press(edit app, "]s" + right + enter)
  expect rows_of(app.editor.issue(), 2)[0] == "(From page 1: LIBRARY-NEWS-FOR-MARCH)"
  expect rows_of(app.editor.issue()) == page_one

  _ = press(edit app, "c")
  expect app.continuation_lines() == ["(To page 2: LIBRARY-NEW)", "(From page 1: LIBRARY-N)"]
}

test "a name keeps its accents, spaces and dots, and is cut by its cells" {
  (file, to, from) = each(
    ("Café 2.TXT", "     (To page 2: CAFÉ 2)", "(From page 1: CAFÉ 2)"),
    ("fair.v2.txt", "    (To page 2: FAIR.V2)", "(From page 1: FAIR.V2)"),
    ("町内会のお知らせ.txt", " (To page 2: 町内会のお)", "(From page 1: 町内会の)"),
    ("mardi-cafe\u{301}s.txt", "(To page 2: MARDI-CAFE\u{301}S)", "(From page 1: MARDI-CAF)"),
    (
      "spring-👨\u{200d}👩\u{200d}👧👍🏽.txt",
      "(To page 2: SPRING-👨\u{200d}👩\u{200d}👧👍🏽)",
      "(From page 1: SPRING-👨\u{200d}👩\u{200d}👧)",
    ),
  )

  var app = App(with_jumps([file]), Home("june"))
  expect rows_of(app.editor.issue())[2] == to and rows_of(app.editor.issue(), 2)[0] == from
  expect_screen_matches_print(edit app)
}

// Only the lines in the first column may differ, and they have to leave the second where it is.
fn expect_name_moves_nothing(name: Str) {
  var named = App(with_jumps(["{name}.txt", "garden.TXT"]), Home("june"))
  var plain = App(with_jumps(["fair.txt", "garden.TXT"]), Home("june"))
  for (page, line) in [(1, 2), (2, 0)] {
    var rows = rows_of(named.editor.issue(), page), wanted = rows_of(plain.editor.issue(), page)
    beside = wanted.remove(line)[24..]
    expect rows.remove(line).strip_suffix(beside) is some(own) and unicode.display_width(own) == 24
    expect rows == wanted

    var screen = press(edit named, ""), usual = press(edit plain, "")
    expect screen.remove(line + 1).contains(beside.trim())
    usual.remove(line + 1)
    expect screen[..20] == usual[..20]
    _ = (press(edit named, "]"), press(edit plain, "]"))
  }
}

test "no name moves a word" (name: Text) { expect_name_moves_nothing(name) }

test "no name moves a word, even one that breaks lines or joins the characters around it" {
  odd = each(
    "\n",
    "\x0c",
    "\t",
    "\u{301}",
    "\u{200b}",
    "\u{600}",
    "\u{1f3fd}",
    "👨\u{200d}",
    "क्षि",
    "🇫",
  )
  expect_name_moves_nothing(odd.repeat(each(1, 30)))
}

test "every line of a chain names the article that's poured into it, until that's undone" {
  issue = issue_with(items, [1, 2, 3].map(page => at((1, 1), (1, 4), page)))
  expect rows_of(issue) == ["- cakes", "- plants", "- books", "       (To page 2: FAIR)"]
  expect rows_of(issue, 2)
    == ["(From page 1: FAIR)", "- games", "- music", "       (To page 3: FAIR)"]
  expect rows_of(issue, 3) == ["(From page 2: FAIR)", "- raffle", "- ponies"]

  io.save("june/garden.txt", items)
  var app = App(issue, Home("june"))
  _ = press(edit app, "a" + down + enter)
  expect app.continuation_lines() == [
    "(To page 2: GARDEN)",
    "(From page 1: GARDEN)",
    "(To page 3: GARDEN)",
    "(From page 2: GARDEN)",
  ]

  _ = press(edit app, "u")
  expect app.continuation_lines()
    == ["(To page 2: FAIR)", "(From page 1: FAIR)", "(To page 3: FAIR)", "(From page 2: FAIR)"]
}

test "the screen shows the printed page and every overflow, wherever the cursor is" (seed: u64) {
  set_time_limit(120s)
  var rng = random.new(seed), app = App(random_issue(edit rng), Home("june"))
  frames = app.editor.issue().frames()
  if frames.is_empty() { return }
  frame = frames[rng.below(frames.size)]
  for _ in 1..frame.page { app.editor.turn_page(1) }
  app.editor.move_cursor(rng.below(3), frame.top + rng.below(frame.height()))
  expect_screen_matches_print(edit app)
}

test "Ctrl-Z saves whatever keys came before it, and changes nothing else" (seed: u64) {
  set_time_limit(120s)
  var rng = random.new(seed), app = new_app(), typed = "p"
  for _ in 0..rng.below(8) { typed.add(moves[rng.below(moves.size)]) }
  typed.add(["", "a", "nLost", "?", "f", "m", "l"][rng.below(7)])
  var unsuspended = copy app
  screen = press(edit unsuspended, typed)

  // No time passes here, so the timer can't save it.
  expect press(edit app, typed + "\x1a") == screen
  expect app.editor == unsuspended.editor and app.dialog == unsuspended.dialog
  var next_run = Home("june")
  expect folder.load_issue(edit next_run) == app.editor.issue()
}

test "whatever takes the open folder's name is neither read nor written" (seed: u64) {
  set_time_limit(120s)
  var rng = random.new(seed), app = new_app()
  _ = press(edit app, place_fair)
  io.rename("june", "summer")

  // In its place there's nothing, an empty folder, or a folder with some of the same files.
  if rng.below(4) > 0 {
    io.make_folders("june/{["export", "photos"][rng.below(2)]}")
    for file in ["fair.txt", "hedges.TXT", "issue.json", "stranger.txt"] {
      if rng.below(2) == 0 { io.save("june/{file}", "stranger") }
    }
  }

  (files, is_taken) = (copy Fs.files, io.exists("june"))
  for _ in 0..6 {
    typed = moves[rng.below(moves.size)] + ["e", "r", "a", "a" + end + enter][rng.below(4)]
    expect not press(edit app, typed).any(line => line.contains("stranger"))
    _ = press(edit app, escape)
    app.save()
    expect press(edit app, "").any(line => line.contains("NOT SAVED"))
    expect Fs.files == files and io.exists("june") == is_taken
  }

  // Nothing is lost if the folder gets its name back.
  io.remove_tree("june")
  io.rename("summer", "june")
  expect_is_saved(edit app)
  expect app.save_error is none
}

fn copy_name(number: Int) -> Text { "issue-replaced-{number}.json" }

test "a save keeps whatever another program has written, even if the disk fails" (seed: u64) {
  set_time_limit(120s)
  var rng = random.new(seed), app = new_app(), mine = List<List<u8>>()
  for number in 1..=3 {
    if rng.below(3) == 0 { io.save("june/{copy_name(number)}", "an earlier copy") }
  }

  for round in 0..5 {
    // It may be an older layout of mine, or differ from the last only by a space.
    choices: List<List<u8>> = [[], [0xff, u8(round)], concat([mine.last() else [], " "])] + mine
    match rng.below(4) {
      0 => io.remove("june/issue.json")
      1 | 2 => io.save("june/issue.json", choices[rng.below(choices.size)])
      else => {}
    }

    var wanted = copy Fs.files
    theirs = wanted.get("june/issue.json").map(bytes => copy bytes)
    is_replaced = theirs is not none and theirs != mine.last()

    // One step of the save may fail. Another change may come before it's tried again.
    has_fault = rng.below(2) == 0
    if has_fault { Fs.failing_changes = [rng.below(14)] }
    _ = press(edit app, "p")
    app.save()
    Fs.failing_changes = []
    if is_replaced { expect Fs.files.any((_, bytes) => bytes == theirs) }
    expect press(edit app, "").any(line => line.contains("NOT SAVED")) == app.has_unsaved_changes()
    _ = press(edit app, ["", "p"][rng.below(2)])
    expect_is_saved(edit app)

    if is_replaced and theirs is some(bytes) {
      var number = 1
      while wanted.has("june/{copy_name(number)}") { number += 1 }
      wanted["june/{copy_name(number)}"] = bytes

      // A copy that couldn't be synced might not last, so it's made again.
      var next = number + 1
      while wanted.has("june/{copy_name(next)}") { next += 1 }
      if has_fault and Fs.files.has("june/{copy_name(next)}") {
        (wanted["june/{copy_name(next)}"], number) = (bytes, next)
      }

      expect press(edit app, "").any(line => line.contains(copy_name(number)))
    }

    mine.push(io.read("june/issue.json"))
    wanted["june/issue.json"] = mine[round]
    expect Fs.files == wanted
  }
}

test "issue.json is left alone until it can be read and its copy can be made" {
  var app = new_app()
  io.save("june/issue.json", "another layout")
  Fs.denied = [each("june/issue.json", "june/issue-replaced-1.json")]
  _ = press(edit app, "p")
  app.save()
  expect press(edit app, "").any(line => line.contains("NOT SAVED"))
  expect Fs.files["june/issue.json"] == "another layout".bytes

  Fs.denied = []
  expect_is_saved(edit app)
  expect io.read_text("june/issue-replaced-1.json") == "another layout"
}

test "the screen goes on naming the copy, beside any other message" {
  var app = new_app()
  _ = press(edit app, "a" + enter + enter)
  io.save("june/issue.json", "another layout")
  _ = press(edit app, "pe")
  app.save()
  report = "Another program's issue.json was kept as issue-replaced-1.json."
  expect press(edit app, "")[21..23] == [report, "Exported 2 pages to export/issue.txt."]
  expect press(edit app, down)[21] == report
}
