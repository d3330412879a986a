// The keys that move the cursor, and that add, turn and remove pages.
import ./helpers/keyboard { back_tab, down, end, enter, right, up }
import ./helpers/session { after, first_frame, june_folder, new_app, press }

with Fs, Disk, FileInfo, FileControl = june_folder()

test "the cursor moves by rows and columns, and stops at the edges" {
  editor = after(up + down + right.repeat(5))
  expect editor.cursor.column == 2 and editor.cursor.row == 1
}

test "pages are added, turned and removed" {
  var app = new_app()
  expect press(edit app, "pp[")[0].starts_with("Page 2 of 3")
  expect press(edit app, "]]")[22] == "This is the last page."
  expect press(edit app, "P")[0].starts_with("Page 2 of 2")
  expect press(edit app, "f" + enter + "P")[22] == "Only an empty page can be removed."
  expect press(edit app, "[[")[22] == "This is the first page."
}

test "Tab goes round the frames of every page" {
  expect after("\t").selected is none
  two = "f" + enter + "pf" + enter
  expect after(two + "\t").selected == :frame(first_frame)
  expect after(two + "\t\t").cursor.page == 2
  expect after(two + "[" + end + "\t").cursor.page == 2
  expect after(two + "[" + end + back_tab).selected == :frame(first_frame)
}
