// The dialog in which a notice is typed.
import extra/term_ui as ui
import extra/tui { Style }
import ./editor { Editor }
import ./grid { Area }

// `replacing` is the notice that's being reworded, or none for a new one.
pub data Draft { text: Text = "", replacing: Area? = none }

// Returns false once the dialog is closed. It stays open if the notice doesn't fit, so that what
// was typed isn't lost.
pub fn show(edit draft: Draft, edit editor: Editor) -> Bool {
  var is_open = true
  ui.dialog("notice", "Notice", gap: 1, () => {
    if ui.text_input("text", edit draft.text, max_rows: 10) {
      editor.attempt((edit current) => {
        if draft.replacing is some(area) {
          current.reword_notice(area, draft.text)
        } else {
          current.add_notice(draft.text)
        }

        is_open = false
      })
    }

    ui.label("Enter done  Ctrl-J new line  Esc cancel", style: Style { dim: true })
    if ui.is_pressed(:escape) { is_open = false }
  })

  is_open
}
