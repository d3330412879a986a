// The keys that move the cursor, and that add, turn and remove pages.
import ./helpers/keyboard { back_tab, down, end, enter, page_down, page_up, right, shift_up, up }
import ./helpers/session { after, app_in_empty_folder, first_frame, june_folder, new_app, press }

with Fs, Disk, FileInfo, FileControl = june_folder()

test "the cursor moves by rows and columns, and stops at the edges" {
  editor = after(up + down + right.repeat(5))
  expect editor.cursor.column == 2 and editor.cursor.row == 1
}

test "pages are added, turned and removed" {
  var app = new_app()
  expect press(edit app, "pp[")[0].starts_with("Page 2 of 3")
  expect press(edit app, "]]")[22] == "This is the last page."
  expect press(edit app, "P")[0].starts_with("Page 2 of 2")
  expect press(edit app, "f" + enter + "P")[22] == "Only an empty page can be removed."
  expect press(edit app, "[[")[22] == "This is the first page."
}

test "the only page stays, PgUp and PgDn turn pages, and Shift-Up goes five rows" {
  var app = app_in_empty_folder()
  expect press(edit app, "P")[22] == "An issue needs at least one page."
  expect press(edit app, "pp" + page_up)[0] == "Page 2 of 3"

  screen = press(edit app, page_down + page_down)
  expect screen[0] == "Page 3 of 3" and screen[22] == "This is the last page."
  expect press(edit app, end + shift_up)[22] == "Column 1, row 53"
}

test "Tab goes round the frames of every page" {
  expect after("\t").selected is none
  two = "f" + enter + "pf" + enter
  expect after(two + "\t").selected == :frame(first_frame)
  expect after(two + "\t\t").cursor.page == 2
  expect after(two + "[" + end + "\t").cursor.page == 2
  expect after(two + "[" + end + back_tab).selected == :frame(first_frame)
}
