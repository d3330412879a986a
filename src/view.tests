// A Session runs the view with no terminal.

const up = "\x1b[A"
const down = "\x1b[B"
const right = "\x1b[C"
const shift_down = "\x1b[1;2B"

// Types the keys, and returns the lines on the screen.
fn press(edit editor: Editor, typed: Str, size: (Int, Int) = (80, 24)) -> List<Text> {
  var session = ui.Session.new(size)
  session.send_keys(typed, uses_alt: false)
  screen = session.render((edit provider) => with ui.View = edit provider { show(edit editor) })
  screen.text().lines().map(line => "{line}")
}

test "the cursor moves by rows and columns, and stops at the edges" {
  var editor = Editor {}
  screen = press(edit editor, up + down + right.repeat(5))
  expect editor.cursor.column == 2 and editor.cursor.row == 1
  expect screen[2].char_list().find('▶') == 54
}

test "the page scrolls to keep the cursor on a small screen" {
  var editor = Editor {}
  screen = press(edit editor, shift_down.repeat(20) + right + right, (30, 8))
  expect editor.cursor.row == 57 and screen.any(line => line.contains("▶"))
}
