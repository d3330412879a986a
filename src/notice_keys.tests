// The keys that add, shape, reword and delete notices.
import random
import ./editor { Editor }
import ./grid { Area }
import ./issue { Issue }
import ./notice_dialog
import ./helpers/keyboard { add_lost_cat, down, end, enter, escape, home, left, moves, right, up }
import ./helpers/session { after, first_frame, june_folder, new_app, press }

with Fs, Disk, FileInfo, FileControl = june_folder()

fn Editor.notice_areas(self) -> List<Area> { @issue().notices.map(notice => notice.area) }

const cat = Area { ..first_frame, bottom: 3 }

test "text steps around a notice as that's moved" {
  var app = new_app()
  screen =
    press(edit app, "a" + enter + enter + home + add_lost_cat + right.repeat(16) + down + down)
  expect screen[3].starts_with("│The fair        +----------------------+")
  expect screen[4].starts_with("│returns to Elm  |       Lost cat       |")
  expect press(edit app, escape)[3].starts_with("┃The fair returns to Elm ┃")
}

test "a new notice goes to the nearest free place" {
  expect after(end + add_lost_cat).notice_areas() == [Area { ..cat, top: 55, bottom: 58 }]
  expect after(add_lost_cat + enter + add_lost_cat).notice_areas()
    == [cat, Area { ..cat, top: 3, bottom: 6 }]
}

test "a notice can't be made smaller than its text" {
  expect after(add_lost_cat + "s" + up).message == "It can't be any smaller."
  narrow = after("nLost tabby cat" + enter + "s" + left.repeat(13))
  expect narrow.notice_areas() == [Area { ..cat, right: 12, bottom: 5 }]
  expect narrow.message == "It can't be any smaller."
}

test "a notice is reworded, carried and deleted" {
  var app = new_app()
  screen = press(edit app, add_lost_cat + enter + enter + "\nReward" + enter)
  expect screen[3].contains("Reward") and app.editor.notice_areas() == [Area { ..cat, bottom: 4 }]
  expect after("p[" + add_lost_cat + "]").notice_areas() == [Area { ..cat, page: 2 }]
  expect after("f" + enter + home + add_lost_cat + enter + "x").issue() == after("f").issue()
}

test "a notice that's too long stays in its dialog" {
  var app = new_app()
  screen = press(edit app, "n" + "a\n".repeat(57) + enter)
  expect screen[22] == "There's no room here for all of the notice's text."
  expect app.dialog is some(:notice(draft)) and draft.text.size == 114
}

test "Esc drops a notice that's being typed" {
  var app = new_app()
  _ = press(edit app, "nLost cat" + escape)
  expect app.dialog is none and app.editor.issue() == Issue.new()
}

test "Esc while a new notice is being placed goes back to its text" {
  var app = new_app()
  screen = press(edit app, "nLost cat\n555 0100" + enter + down + escape)
  expect app.dialog is some(:notice(_)) and app.editor.issue() == Issue.new()
  expect screen.any(line => line.contains("Lost cat"))
  expect screen.any(line => line.contains("555 0100"))

  _ = press(edit app, enter + enter)
  expect app.editor.issue().notices.map(notice => notice.text) == ["Lost cat\n555 0100"]
  _ = press(edit app, "u")
  expect app.editor.issue() == Issue.new()
}

test "Esc while an existing notice is being moved just puts it back" {
  var app = new_app()
  _ = press(edit app, add_lost_cat + enter + each("m", "s") + down + escape)
  expect app.dialog is none and app.editor.notice_areas() == [cat]
}

test "an article can't be poured into a notice" {
  editor = after(add_lost_cat + enter + "a" + enter)
  expect editor.message == "Put the cursor on a frame first."
    and editor.issue() == after(add_lost_cat).issue()
}

test "Tab reaches a frame that a notice hides" {
  hidden = "f" + home + enter + add_lost_cat + enter
  expect after(hidden + "\t").selected == :frame(Area { ..first_frame, bottom: 1 })
}

// The issue after an undo and after a redo, either of which may be refused.
fn Editor.neighbors(self) -> (Issue, Issue) {
  var earlier = copy self, later = copy self
  earlier.undo() catch _ {}
  later.redo() catch _ {}
  (earlier.issue(), later.issue())
}

test "no key loses a new notice's text while it's being placed" (seed: u64) {
  set_time_limit(120s)
  var rng = random.new(seed), app = new_app(), typed = "pp["
  for _ in 0..6 { typed.add(moves[rng.below(moves.size)]) }
  _ = press(edit app, typed + escape.repeat(3) + ["", "u"][rng.below(2)])
  before = copy app.editor

  var text = Text()
  for _ in 0..rng.below(8) { text.add(["Lost", " ", "\n", "日本", "1. "][rng.below(5)]) }
  _ = press(edit app, "n" + text)

  keys = moves.filter(move => not move.contains(enter) and not move.contains(escape))
  for _ in 0..2 {
    typed = enter
    for _ in 0..rng.below(6) {
      typed.add((keys + ["n", "e", "q"])[rng.below(keys.size + 3)])
    }

    _ = press(edit app, typed)
    expect app.editor.issue().notices.size == before.issue().notices.size + 1

    // Some terminals tell Shift-Esc from Esc, and it does the same.
    _ = press(edit app, [escape, "\x1b[27;2u"][rng.below(2)])
    expect app.dialog == :notice(notice_dialog.Draft { text })
    expect app.editor.issue() == before.issue() and app.editor.cursor == before.cursor
    expect app.editor.mode is :browsing and app.editor.neighbors() == before.neighbors()
  }

  _ = press(edit app, escape)
  expect app.dialog is none and app.editor.issue() == before.issue()
}
