// The list of the folder's text files, from which articles are placed.
import extra/term_ui as ui
import extra/tui { Style }
import ./editor { Editor }
import ./folder { Home }
import ./layout { Layout }

const columns = [ui.TableColumn { title: "File" }, ui.TableColumn { title: "In this issue" }]

pub data Picker { files: List<Text>, selected: Size = 0 }

// An article stays on the list if its file has gone, so that it can still be placed or removed.
pub fn open(edit editor: Editor, home: Home) -> Picker? {
  var files = folder.article_files(home) catch e {
    editor.message = "Can't list the articles: {e.unquoted()}"
    return none
  }

  for article in editor.issue().articles() { files.push_unique(article.file) }
  if files.is_empty() {
    editor.message = "There are no .txt files in {home.name()}"
    return none
  }

  Picker { files: files.sorted() }
}

// Returns false once the dialog is closed.
pub fn show(edit picker: Picker, edit editor: Editor, home: Home) -> Bool {
  var is_open = true
  ui.dialog("articles", "Articles", width: :fixed(76), () => {
    height: ui.Length = :fixed(min(picker.files.size + 1, 14))
    picker.selected = ui.table_list(
      "files",
      columns,
      picker.files.size,
      picker.selected,
      height: height,
      (row, column) => {
        file = picker.files[row]
        ui.label(if column == 0 { file } else { status(editor.layout, file) })
      },
    )

    file = picker.files[picker.selected]
    action = if editor.selected is some(:frame(_)) {
      "pour into this frame"
    } else {
      "draw a frame for it"
    }

    ui.label("Enter {action}  x take it out of the issue  Esc close", style: Style { dim: true })
    if ui.is_pressed(:enter) {
      place(edit editor, home, file)
      is_open = false
    }

    if ui.is_pressed(:char('x')) { editor.remove_article(file) }
    if ui.is_pressed(:escape) { is_open = false }
  })

  is_open
}

fn place(edit editor: Editor, home: Home, file: Str) {
  article = if editor.issue().articles().first_where(loaded => loaded.file == file)
      is some(loaded) {
    loaded.value
  } else {
    folder.read_article(home, file) catch e {
      editor.message = "Can't read {e.unquoted()}"
      return
    }
  }

  editor.attempt((edit current) => current.place_article(article))
}

// Says where an article is, and how much of it doesn't fit.
pub fn status(layout: Layout, file: Str) -> Text {
  story = layout.issue.story_of(file) else return "no"
  flowed = layout.settings[story].flow
  var pages = flowed.portions.map(portion => "{portion.page}")
  pages.dedup()
  place = match pages.size {
    0 => "not on a page"
    1 => "page {pages[0]}"
    else => "pages {pages.join(", ")}"
  }

  if flowed.overflow == 0 {
    place
  } else {
    "{flowed.overflow.with_noun("word", "words")} over, {place}"
  }
}
