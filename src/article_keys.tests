// The keys that place articles, and link the frames that they flow through.
import io
import ./editor { Editor }
import ./grid { Area }
import ./issue { Issue }
import ./helpers/keyboard { delete, down, end, enter, escape, home, left, place_fair, right, up }
import ./helpers/printout { overflow }
import ./helpers/session { after, app_in_empty_folder, first_frame, june_folder, new_app, press }

with Fs, Disk, FileInfo, FileControl = june_folder()

test "an article is poured into a new frame, and the warning counts down as that grows" {
  var app = new_app()
  listed = press(edit app, "a").join("\n")
  expect listed.contains("fair.txt")
    and listed.contains("hedges.TXT")
    and not listed.contains("png")

  screen = press(edit app, enter + up.repeat(7))
  expect screen[0] == "Page 1 of 1   OVERFLOW: 10 words (fair.txt 10)"
  expect screen[1].starts_with("┏Street fair ")
    and screen[3].starts_with("┗The fair returns to Elm ")
  expect press(edit app, down)[0].contains("OVERFLOW: 6 words")
  expect press(edit app, down)[0] == "Page 1 of 1  Every word fits."
  expect press(edit app, escape)[0] == "Page 1 of 1"
}

test "a second frame for an article continues it" {
  var app = new_app()
  screen = press(edit app, "a" + enter + up.repeat(6) + enter + "pa" + enter + enter)
  expect screen[1].contains("(From page 1: FAIR)") and overflow(app.editor.layout) == 0
  expect screen[22] == "Frame 2 of 2 for fair.txt: 1 column, rows 1-10"
}

test "an article that loses its frames is counted, until it's taken out of the issue" {
  placed = "f" + enter + "a" + enter
  expect overflow(after(placed).layout) == 0
  expect overflow(after(placed + "x").layout) == 17
  expect overflow(after(placed + "a" + down + enter).layout) == 17
  expect overflow(after(placed + "xax" + escape).layout) == 0
}

test "a file that can't be read is reported, and changes nothing" {
  editor = after("a" + end + enter)
  expect editor.message.starts_with("Can't read june/word.txt") and editor.issue() == Issue.new()
}

test "the list of articles leaves out hidden files and folders" {
  var app = app_in_empty_folder()
  io.make_folders("empty/old.txt")
  for path in ["empty/a.txt", "empty/.draft.txt", "empty/old.txt/b.txt"] { Fs.files[path] = [] }
  _ = press(edit app, "a")
  expect app.dialog is some(:articles(picker)) and picker.files == ["a.txt"]
}

test "a folder with no articles says so" {
  Fs.files.retain((name, _) => name == "june/photo.png")
  expect after("a").message == "There are no .txt files in june"
}

fn Editor.chains(self) -> List<List<Area>> { @issue().stories.map(story => story.frame_areas()) }

test "text pours into a frame as soon as it's linked, and back when the chain is broken" {
  var app = new_app()
  screen = press(edit app, place_fair + right + "f" + enter + home + left)
  expect screen[4].starts_with("┗Street on Saturday, with+")

  linked = press(edit app, "l\t" + enter)
  expect linked[1].starts_with("1Street fair             ┐ 2a band and a pie stall. ┓")
  expect linked[4].starts_with("└Street on Saturday, with»") and overflow(app.editor.layout) == 0
  expect press(edit app, left + "b")[0].contains("OVERFLOW: 6 words")
}

test "a second l makes the link, and Delete takes a frame out of its chain" {
  var app = app_in_empty_folder()
  expect press(edit app, "x")[22] == "Put the cursor on a frame or a notice first."
  _ = press(edit app, "f" + enter + home + right + "f" + enter)
  expect press(edit app, "\tl\tl")[22] == "Empty frame 2 of 2: 1 column, rows 1-10"
  expect press(edit app, "b")[22] == "Nothing follows this frame."
  expect press(edit app, delete + "\t")[22] == "Empty frame: 1 column, rows 1-10"
}

test "a link to a free place draws a frame there, even on a new page" {
  var app = new_app()
  expect press(edit app, place_fair + "lp" + enter + enter + "[" + home)[4]
    .contains("(To page 2: FAIR)")
  expect after(place_fair + "l" + right + enter + escape).chains() == after(place_fair).chains()
}

test "a link survives a page that's added ahead of its first frame" {
  expect after("pf" + enter + "l[p" + enter + enter).chains()
    == [[Area { ..first_frame, page: 3 }, Area { ..first_frame, page: 2 }]]
}

test "a link that's refused says why, and another frame can be chosen" {
  editor = after(place_fair + "l" + enter)
  expect editor.message == "Those frames are in the same chain already."
    and editor.mode is :linking(_)
  expect after("l").message == "Put the cursor on a frame first."
}
