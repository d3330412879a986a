// What the screen shows: a title bar, the page, and the keys that work now.
import extra/term_ui as ui
import extra/tui { Style }
import ./editor { Editor }
import ./keys
import ./page_view

// This runs again after every event, so it changes the state only inside a handler.
pub fn show(edit editor: Editor) {
  ui.label(" Page 1 ", style: Style { reverse: true, bold: true }, width: :fit)
  ui.canvas((edit screen) => page_view.draw(edit screen, editor))
  ui.label("arrows cursor  q quit", style: Style { dim: true })
  ui.on_event(event => keys.handle(edit editor, event))
}
