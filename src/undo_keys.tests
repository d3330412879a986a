// Undo and redo, and the rules that have to hold after any keys.
import random
import ./issue { Issue }
import ./helpers/keyboard { down, enter, escape, moves, right }
import ./helpers/manuscript
import ./helpers/screen_check { expect_screen_matches_print }
import ./helpers/session { after, expect_is_saved, first_frame, june_folder, new_app, press }

with Fs, Disk, FileInfo, FileControl = june_folder()

test "undo takes back a whole move, and returns to its page" {
  moved = "f" + enter + "p[m" + right + down + "]" + enter
  expect after(moved + "u").issue().frame_areas() == [first_frame]
    and after(moved + "u").cursor.page == 1
  expect after(moved + "uuu").issue() == Issue.new()
  expect after(moved + "uuuu").message == "There's nothing to undo."
  expect after(moved + "uuuUUU").issue() == after(moved).issue()
}

test "a new change ends what can be redone, and one that changes nothing doesn't" {
  expect after("f" + enter + "upU").message == "There's nothing to redo."
  expect after("f" + enter + "xum" + enter + "U").issue().frame_areas() == []
}

test "the rules hold whatever keys are pressed, and all of it can be undone" (seed: u64) {
  set_time_limit(120s)
  var rng = random.new(seed), app = new_app()
  for file in ["fair.txt", "hedges.TXT"] {
    Fs.files["june/{file}"] = manuscript.made_up_article(edit rng, 120).into_bytes()
  }

  for _ in 0..5 {
    var typed = Text()
    for _ in 0..12 { typed.add(moves[rng.below(moves.size)]) }
    _ = press(edit app, typed)
    if app.dialog is not none { _ = press(edit app, escape) }

    expect_screen_matches_print(edit app)
    expect_is_saved(edit app)
  }

  app.editor.cancel()
  loop {
    app.editor.undo() catch _ { break }
  }

  expect app.editor.issue() == Issue.new()
  expect_is_saved(edit app)
}
