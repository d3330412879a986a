// What the screen shows: a title bar, the page, a status line and the keys that work now.
import extra/term_ui as ui
import extra/tui { Style }
import ./editor { Editor }
import ./grid { Area, column_step }
import ./keys
import ./page_view

// This runs again after every event, so it changes the state only inside a handler.
pub fn show(edit editor: Editor) {
  title_bar(editor)
  ui.canvas((edit screen) => page_view.draw(edit screen, editor))
  status_line(editor)
  ui.label(keys.hints(editor.mode), style: Style { dim: true })
  ui.on_event(event => keys.handle(edit editor, event))
}

fn title_bar(editor: Editor) {
  ui.label("Page {editor.cursor.page} of {editor.issue().page_count}", style: Style { bold: true })
}

fn status_line(editor: Editor) {
  if not editor.message.is_empty() {
    return ui.label(editor.message, style: Style { color: :yellow, bold: true })
  }

  ui.label(match editor.selected {
    none => "Column {editor.cursor.column + 1}, row {editor.cursor.row + 1}"
    some(:frame(frame)) => "Frame: {describe_size(frame)}"
  })
}

fn describe_size(frame: Area) -> Text {
  columns = frame.width().ceil_div(column_step)
  "{columns.with_noun("column", "columns")}, rows {frame.top + 1}-{frame.bottom}"
}
