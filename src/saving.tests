// Saving the layout. main.tests has the tests that need a whole run, such as the ways of leaving.
import io
import random
import ./helpers/articles { street_fair }
import ./helpers/keyboard { down, end, enter, escape, moves, place_fair }
import ./helpers/session { expect_is_saved, june_folder, new_app, press }

with Fs, Disk, FileInfo, FileControl = june_folder()

test "saving and exporting write their two files and no other, whatever an article is called" {
  for file in ["export.txt", "issue.txt"] { Fs.files["june/{file}"] = copy street_fair.bytes }
  before = copy Fs.files
  var app = new_app()
  _ = press(edit app, "a" + enter + enter + "pa" + down.repeat(3) + enter + enter + "reax" + escape)
  app.save()
  expect app.editor.issue().articles().map(article => article.file) == ["issue.txt"]
  expect Fs.files.swap_remove("june/issue.json") is not none
  expect Fs.files.swap_remove("june/export/issue.txt") is not none
  expect Fs.files == before
}

test "Ctrl-Z saves whatever keys came before it, and changes nothing else" (seed: u64) {
  set_time_limit(120s)
  var rng = random.new(seed), app = new_app(), typed = "p"
  for _ in 0..rng.below(8) { typed.add(moves[rng.below(moves.size)]) }
  typed.add(["", "a", "nLost", "?", "f", "m", "l"][rng.below(7)])
  var unsuspended = copy app
  screen = press(edit unsuspended, typed)

  // No time passes here, so the timer can't save it.
  expect press(edit app, typed + "\x1a") == screen
  expect app.editor == unsuspended.editor and app.dialog == unsuspended.dialog
  var next_run = Home("june")
  expect folder.load_issue(edit next_run) == app.editor.issue()
}

test "a folder that's renamed while it's open isn't made again under its old name" {
  var app = new_app()
  io.rename("june", "summer")
  _ = press(edit app, "pe")
  app.save()
  expect not io.exists("june")
  expect press(edit app, "").any(line => line.contains("NOT SAVED"))
}

test "the layout isn't saved over another issue that has taken the folder's name" {
  var app = new_app()
  io.rename("june", "summer")
  io.make_folders("june")
  io.save("june/issue.json", "another layout")
  _ = press(edit app, "p")
  app.save()
  expect io.read_text("june/issue.json") == "another layout"
}

test "leaving with no change writes nothing if the folder has been moved" {
  var app = new_app()
  _ = press(edit app, "p")
  app.save()
  if each(true, false) { io.remove("june/issue.json") }
  io.rename("june", "summer")
  if each(true, false) { io.make_folders("june") }
  before = copy Fs.files
  _ = press(edit app, "q")
  expect Fs.files == before and app.save_error is none
}

test "whatever takes the open folder's name is neither read nor written" (seed: u64) {
  set_time_limit(120s)
  var rng = random.new(seed), app = new_app()
  _ = press(edit app, place_fair)
  io.rename("june", "summer")

  // In its place there's nothing, an empty folder, or a folder with some of the same files.
  if rng.below(4) > 0 {
    io.make_folders("june/{["export", "photos"][rng.below(2)]}")
    for file in ["fair.txt", "hedges.TXT", "issue.json", "stranger.txt"] {
      if rng.below(2) == 0 { io.save("june/{file}", "stranger") }
    }
  }

  (files, is_taken) = (copy Fs.files, io.exists("june"))
  for _ in 0..6 {
    typed = moves[rng.below(moves.size)] + ["e", "r", "a", "a" + end + enter][rng.below(4)]
    expect not press(edit app, typed).any(line => line.contains("stranger"))
    _ = press(edit app, escape)
    app.save()
    expect press(edit app, "").any(line => line.contains("NOT SAVED"))
    expect Fs.files == files and io.exists("june") == is_taken
  }

  // Nothing is lost if the folder gets its name back.
  io.remove_tree("june")
  io.rename("summer", "june")
  expect_is_saved(edit app)
  expect app.save_error is none
}

fn copy_name(number: Int) -> Text { "issue-replaced-{number}.json" }

test "a save keeps whatever another program has written, even if the disk fails" (seed: u64) {
  set_time_limit(120s)
  var rng = random.new(seed), app = new_app(), mine = List<List<u8>>()
  for number in 1..=3 {
    if rng.below(3) == 0 { io.save("june/{copy_name(number)}", "an earlier copy") }
  }

  for round in 0..5 {
    // It may be an older layout of mine, or differ from the last only by a space.
    choices: List<List<u8>> = [[], [0xff, u8(round)], concat([mine.last() else [], " "])] + mine
    match rng.below(4) {
      0 => io.remove("june/issue.json")
      1 | 2 => io.save("june/issue.json", choices[rng.below(choices.size)])
      else => {}
    }

    var wanted = copy Fs.files
    theirs = wanted.get("june/issue.json").map(bytes => copy bytes)
    is_replaced = theirs is not none and theirs != mine.last()

    // One step of the save may fail. Another change may come before it's tried again.
    has_fault = rng.below(2) == 0
    if has_fault { Fs.failing_changes = [rng.below(14)] }
    _ = press(edit app, "p")
    app.save()
    Fs.failing_changes = []
    if is_replaced { expect Fs.files.any((_, bytes) => bytes == theirs) }
    expect press(edit app, "").any(line => line.contains("NOT SAVED")) == app.needs_saving()
    _ = press(edit app, ["", "p"][rng.below(2)])
    expect_is_saved(edit app)

    if is_replaced and theirs is some(bytes) {
      var number = 1
      while wanted.has("june/{copy_name(number)}") { number += 1 }
      wanted["june/{copy_name(number)}"] = bytes

      // A copy that couldn't be synced might not last, so it's made again.
      var next = number + 1
      while wanted.has("june/{copy_name(next)}") { next += 1 }
      if has_fault and Fs.files.has("june/{copy_name(next)}") {
        (wanted["june/{copy_name(next)}"], number) = (bytes, next)
      }

      expect press(edit app, "").any(line => line.contains(copy_name(number)))
    }

    mine.push(io.read("june/issue.json"))
    wanted["june/issue.json"] = mine[round]
    expect Fs.files == wanted
  }
}

test "issue.json is left alone until it can be read and its copy can be made" {
  var app = new_app()
  io.save("june/issue.json", "another layout")
  Fs.denied = [each("june/issue.json", "june/issue-replaced-1.json")]
  _ = press(edit app, "p")
  app.save()
  expect press(edit app, "").any(line => line.contains("NOT SAVED"))
  expect Fs.files["june/issue.json"] == "another layout".bytes

  Fs.denied = []
  expect_is_saved(edit app)
  expect io.read_text("june/issue-replaced-1.json") == "another layout"
}

test "the screen goes on naming the copy, beside any other message" {
  var app = new_app()
  _ = press(edit app, "a" + enter + enter)
  io.save("june/issue.json", "another layout")
  _ = press(edit app, "pe")
  app.save()
  report = "Another program's issue.json was kept as issue-replaced-1.json."
  expect press(edit app, "")[21..23] == [report, "Exported 2 pages to export/issue.txt."]
  expect press(edit app, down)[21] == report
}
