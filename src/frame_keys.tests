// The keys that draw, size, move and delete frames.
import ./editor { Editor }
import ./grid { Area }
import ./helpers/keyboard { down, end, enter, escape, home, left, right, shift_down, up }
import ./helpers/session { after, first_frame, june_folder, new_app, press }

with Fs, Disk, FileInfo, FileControl = june_folder()

fn Editor.frame_areas(self) -> List<Area> { @issue().frame_areas() }

test "a frame is drawn from the cursor, and stretches by whole columns" {
  var app = new_app()
  screen = press(edit app, "f" + right + up.repeat(7) + enter)
  expect app.editor.frame_areas() == [Area { ..first_frame, right: 51, bottom: 3 }]
  expect screen[1].starts_with("┏{" ".repeat(51)}┓") and screen[3].starts_with("┗")
  expect screen[22] == "Empty frame: 2 columns, rows 1-3"
}

test "a frame stretches only as far as the page or the next frame" {
  expect after("f" + end).frame_areas() == [Area { ..first_frame, bottom: 58 }]
  expect after("f" + end + down).message == "That would go off the page."
  expect after("f" + left).message == "It can't be any smaller."
  expect after(shift_down + "f" + enter + home + "f" + down).message
    == "Another frame is in the way."
  expect after("f" + enter + "f").frame_areas() == [first_frame]
}

test "a frame moves by columns, and jumps over another" {
  expect after("fm" + right + down).frame_areas()
    == [Area { ..first_frame, left: 27, right: 51, top: 1, bottom: 11 }]
  two = right + "f" + enter + home + left + "fm"
  expect after(two + right).frame_areas()[1] == Area { ..first_frame, left: 54, right: 78 }
  expect after(two + left).message == "That would go off the page."
}

test "a frame is carried to the nearest free place on a page that has room" {
  expect after("p[fm]").frame_areas() == [Area { ..first_frame, page: 2 }]
  expect after("pf" + enter + "[" + home + "fm]").frame_areas()[1]
    == Area { ..first_frame, page: 2, top: 10, bottom: 20 }

  full = "pf" + right + right + end + enter
  expect after(full + "p[[fm]").frame_areas()[1] == Area { ..first_frame, page: 3 }
  expect after(full + "[fm]").message == "No page that way has room for it."
}

test "Esc cancels all of a drawing or a move" {
  expect after("f" + down + escape).frame_areas() == []
  expect after("f" + enter + "m" + right + "s" + down + escape).frame_areas() == [first_frame]
}

test "x deletes the frame at the cursor" {
  expect after("f" + enter + "x").frame_areas() == []
  expect after("f" + enter + down + "x").frame_areas() == [first_frame]
}
