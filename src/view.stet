// What the screen shows: a title bar, the page, a status line and the keys that work now.
import extra/term_ui as ui
import extra/tui { Style }
import ./app { App, Dialog }
import ./article_dialog
import ./editor { Editor }
import ./grid { Area, column_step }
import ./help
import ./issue { Issue }
import ./keys
import ./layout { Layout }
import ./notice_dialog
import ./page_view
import ./reports

const min_sidebar_width = 28

// This runs again after every event, so it changes the state only inside a handler.
pub fn show(edit app: App) {
  draw(app)
  if app.editor.mode is :browsing { app_keys(edit app) }
  ui.on_event(event => page_key(edit app, event))
  show_dialog(edit app)
  app.autosave()
}

fn draw(app: App) {
  title_bar(app.editor)
  ui.with_size((columns, _) => ui.row(height: :fill, gap: 1, () => {
    width = min(columns, page_view.view_width)
    ui.canvas(width: :fixed(width), (edit screen) => page_view.draw(edit screen, app.editor))
    if columns - width >= min_sidebar_width { sidebar(app.editor.layout) }
  }))

  // A save comes between keys, so on the status line this could be gone before it was read.
  if app.home.copies.last() is some(name) {
    ui.label(reports.of_copy(name), style: Style { color: :yellow })
  }

  if app.save_error is some(reason) {
    ui.label(reports.of_failed_save(reason), style: page_view.warning_style)
  }

  status_line(app.editor)
  ui.label(keys.hints(app.editor.mode), style: Style { dim: true })
}

// Esc takes a new notice off the page, so its text goes back to the dialog.
fn page_key(edit app: App, event: tui.Event) -> Bool {
  typed = app.editor.new_notice_text()
  is_handled = keys.handle(edit app.editor, event)
  if is_handled and event is :key(:escape, _) and typed is some(text) {
    app.dialog = :notice(notice_dialog.Draft { text })
  }

  is_handled
}

// The keys that need more than the editor: a dialog, or the folder.
fn app_keys(edit app: App) {
  if ui.is_pressed(:char('a')) {
    app.dialog =
      article_dialog.open(edit app.editor, app.home).map(picker => Dialog.articles(picker))
  }

  if ui.is_pressed(:char('n')) { app.dialog = :notice(notice_dialog.Draft {}) }
  if app.editor.selected is some(:notice(area)) and ui.is_pressed(:enter) {
    text = app.editor.issue().notice_at(area).text
    app.dialog = :notice(notice_dialog.Draft { text, replacing: area })
  }

  if ui.is_pressed(:char('r')) {
    reading = app.reread_articles()
    app.editor.message = reports.of_requested_reading(reading)
  }

  if ui.is_pressed(:char('?')) { app.dialog = :help }
  if ui.is_pressed(:char('e')) { app.export() }
  if ui.is_pressed(:char('q')) {
    app.save_to_leave()
    if app.save_error is none { ui.quit() } else { app.editor.message = reports.of_refused_quit() }
  }
}

fn show_dialog(edit app: App) {
  edit dialog = app.dialog else return
  is_open = match edit dialog {
    :articles(picker) => article_dialog.show(edit picker, edit app.editor, app.home)
    :notice(draft) => notice_dialog.show(edit draft, edit app.editor)
    :help => help.show()
  }

  if not is_open { app.dialog = none }
}

// The total comes first, so that a narrow screen cuts off only the files' names.
fn overflow_warning(layout: Layout) -> Text? {
  overflows = layout.overflows()
  if overflows.is_empty() { return none }
  total = overflows.sum(overflow => overflow.words)
  files = overflows.map(overflow => "{overflow.file} {overflow.words.with_commas()}")
  " OVERFLOW: {total.with_noun("word", "words")} ({files.join(", ")}) "
}

fn title_bar(editor: Editor) {
  ui.row(gap: 2, () => {
    ui.label("Page {editor.cursor.page} of {editor.issue().page_count}", style: Style {
      bold: true,
    })

    if overflow_warning(editor.layout) is some(warning) {
      ui.label(warning, style: page_view.warning_style, width: :fill)
    } else if not editor.issue().articles().is_empty() {
      ui.label("Every word fits.", style: Style { color: :green })
    }
  })
}

// A wide screen has room to keep the articles and the keys in sight.
fn sidebar(layout: Layout) {
  ui.column(width: :fill, () => {
    ui.panel("Articles", () => {
      articles = layout.issue.articles().sorted_by(article => article.file)
      if articles.is_empty() { ui.label("Press a to place one.") }
      for article in articles {
        ui.label(article.file, style: Style { bold: true })
        ui.label("  {article_dialog.status(layout, article.file)}")
      }
    })

    ui.panel("Keys", () => help.list_keys())
  })
}

fn status_line(editor: Editor) {
  if not editor.message.is_empty() {
    return ui.label(editor.message, style: Style { color: :yellow, bold: true })
  }

  ui.label(match editor.selected {
    none => "Column {editor.cursor.column + 1}, row {editor.cursor.row + 1}"
    some(:frame(frame)) => "{describe_frame(editor.issue(), frame)}: {describe_size(frame)}"
    some(:notice(area)) => "Notice: {area.width()} wide, rows {area.top + 1}-{area.bottom}"
  })
}

fn describe_frame(issue: Issue, frame: Area) -> Text {
  (index, position) = issue.locate(frame)
  story = issue.stories[index]
  place = if story.frames.size > 1 { " {position + 1} of {story.frames.size}" } else { "" }
  setting = if story.frames[position].is_in_columns { " in columns" } else { "" }
  if story.article is some(article) {
    "Frame{place}{setting} for {article.file}"
  } else {
    "Empty frame{place}{setting}"
  }
}

fn describe_size(frame: Area) -> Text {
  columns = frame.width().ceil_div(column_step)
  "{columns.with_noun("column", "columns")}, rows {frame.top + 1}-{frame.bottom}"
}
