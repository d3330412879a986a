// What each key does on the page.
import extra/term_ui as ui
import extra/tui { Key }
import ./editor { Editor }

// How many steps an arrow takes while Shift is held.
const long_stride = 5

// The steps across and down that an arrow stands for.
table direction(key: Key) -> (Int, Int)? {
  :left  => (-1, 0)
  :right => (1, 0)
  :up    => (0, -1)
  :down  => (0, 1)
  else   => none
}

// Returns false if the event means nothing here.
pub fn handle(edit editor: Editor, event: tui.Event) -> Bool {
  :key(key, mods) = event else return false
  if mods is not :plain | :shift { return false }

  if direction(key) is some((across, down)) {
    stride = if mods is :shift { long_stride } else { 1 }
    for _ in 0..stride { editor.move_cursor(across, down) }
  } else if key is :char('q') {
    ui.quit()
  }

  true
}
