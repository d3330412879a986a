// The list of every key.
import extra/term_ui as ui
import extra/tui { Style }

const entries: List<(Text, Text)> = [
  ("arrows", "move the cursor; Shift goes further"),
  ("Home End", "go to the top or the bottom"),
  ("Tab", "select the next frame or notice"),
  ("[ ]", "turn the page; PgUp and PgDn do too"),
  ("a", "place or take out an article"),
  ("f", "draw an empty frame"),
  ("n", "add a notice; Enter rewords one"),
  ("m s", "move or size what's selected"),
  ("c", "set a frame in columns, or wide again"),
  ("t", "fit a frame's height to its text"),
  ("l b", "link a frame onward, or break after it"),
  ("x", "delete what's selected"),
  ("p P", "add a page, or remove an empty one"),
  ("u U", "undo or redo"),
  ("r", "read the articles' files again"),
  ("e", "export the pages as plain text"),
  ("q", "quit; the layout saves itself"),
]

pub const width = 49

pub fn list_keys() {
  for (keys, meaning) in entries {
    ui.row(() => {
      ui.label(keys, style: Style { bold: true }, width: :fixed(9))
      ui.label(meaning)
    })
  }
}

// Returns false once the dialog is closed.
pub fn show() -> Bool {
  var is_open = true
  ui.dialog("help", "Keys (Esc closes this)", width: :fixed(width + 4), () => {
    list_keys()
    is_open = not (ui.is_pressed(:escape) or ui.is_pressed(:enter) or ui.is_pressed(:char('?')))
  })

  is_open
}
