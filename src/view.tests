// What the screen shows: the page, the warnings and the list of keys.
import random
import ./folder { Home }
import ./helpers/keyboard { add_lost_cat, down, enter, escape, home, place_fair, right, shift_down }
import ./helpers/random_issues { random_issue }
import ./helpers/screen_check { expect_screen_matches_print }
import ./helpers/session { app_in_empty_folder, june_folder, new_app, press, render }

with Fs, Disk, FileInfo, FileControl = june_folder()

test "the page scrolls to keep the cursor on a small screen" {
  var app = new_app()
  screen = render(edit app, shift_down.repeat(20) + right + right, (30, 10))
  expect app.editor.cursor.row == 57
  expect screen.runs().any(row => row.any(run => run.style.reverse and run.text.size == 24))
}

test "the warning stays in sight while a dialog is open" {
  var app = new_app()
  screen = press(edit app, "a" + enter + enter + "xa")
  expect screen[0].contains("OVERFLOW: 17 words")
  expect screen.any(line => line.contains("17 words over, not on a page"))
}

test "one word too many is shown on the top line, at the end of the chain and in the lists" {
  Fs.files["june/fair.txt"] = copy "Streetfair2027Saturday ".repeat(3).bytes
  var app = new_app()
  typed = "a" + enter + home + enter + "l" + right + enter + home + enter
  screen = render(edit app, typed, (132, 40))
  lines = screen.text().lines()
  expect lines[0] == "Page 1 of 1   OVERFLOW: 1 word (fair.txt 1)"
  expect lines[1].starts_with("1Streetfair2027Saturday  » 2Streetfair2027Saturday  +")
  expect screen.runs()[1].any(run => run.text == "+" and run.style.color == :red)
  expect screen.text().contains("1 word over, page 1")
  expect press(edit app, "a").any(line => line.contains("1 word over, page 1"))
}

test "the top line still warns when a notice hides the red +" {
  var app = new_app()
  screen = press(edit app, place_fair + add_lost_cat + right.repeat(16) + down + down + enter)
  expect screen[0].contains("OVERFLOW") and screen[4].contains("|       Lost cat       |")
}

test "? lists the keys, and so does a wide screen" {
  var app = new_app()
  expect press(edit app, "?").any(line => line.contains("link a frame onward, or break after it"))
  expect not press(edit app, escape).any(line => line.contains("link a frame"))

  wide = render(edit app, place_fair, (132, 40)).text()
  expect wide.contains("link a frame onward") and wide.contains("6 words over, page 1")
}

test "? or Enter closes the list of keys, and that Enter doesn't reword the selected notice" {
  var app = app_in_empty_folder()
  screen = press(edit app, add_lost_cat + enter)
  expect screen[22] == "Notice: 24 wide, rows 1-3"
  expect press(edit app, "?").any(line => line.contains("Keys (Esc closes this)"))
  expect press(edit app, each("?", enter)) == screen and app.dialog is none
}

test "the whole list of keys fits 80 by 24, clear of the top line and the status line" {
  var app = new_app()
  screen = press(edit app, "?")[1..22].join("\n")
  expect screen.contains("Keys (Esc closes this)") and screen.contains("the layout saves itself")
  expect screen.contains("c        set a frame in columns, or wide again")
  expect screen.contains("t        fit a frame's height to its text")
}

test "a narrow screen still shows the files' names and the overflow" {
  var app = new_app()
  screen = render(edit app, place_fair + "a", (40, 12)).text()
  expect screen.contains("hedges.TXT") and screen.contains("OVERFLOW: 6 words")
}

test "the screen shows the printed page and every overflow, wherever the cursor is" (seed: u64) {
  set_time_limit(120s)
  var rng = random.new(seed), app = App(random_issue(edit rng), Home("june"))
  frames = app.editor.issue().frame_areas()
  if frames.is_empty() { return }
  frame = frames[rng.below(frames.size)]
  for _ in 1..frame.page { app.editor.turn_page(1) }
  app.editor.move_cursor(rng.below(3), frame.top + rng.below(frame.height()))
  expect_screen_matches_print(edit app)
}
