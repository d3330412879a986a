// Runs the view with no terminal, on a folder called june. A file of tests that uses this provides
// `june_folder()` as its disk.
import io
import system { FakeDisk }
import extra/term_ui as ui
import extra/tui
import ../app { App }
import ../editor { Editor }
import ../folder { Home }
import ../issue { Issue }
import ../view
import ./articles { street_fair }
import ./building { at }

pub fn june_folder() -> FakeDisk {
  var disk = FakeDisk.new()
  disk.files["june/fair.txt"] = copy street_fair.bytes
  disk.files["june/hedges.TXT"] = copy "Please trim your hedges.".bytes
  disk.files["june/photo.png"] = [0x89]
  disk.files["june/word.txt"] = [0xff, 0xfe]
  disk
}

pub fn new_app() -> App { App(Issue.new(), Home("june")) }

pub fn app_in_empty_folder() -> App {
  io.make_folders("empty")
  App(Issue.new(), Home("empty"))
}

// The frame that `f` draws in a new app.
pub const first_frame = at((1, 1), (1, 10))

pub fn render(edit app: App, typed: Str, size: (Int, Int)) -> tui.Frame {
  var session = ui.Session.new(size)
  session.send_keys(typed, uses_alt: false)
  session.render((edit provider) => with ui.View = edit provider { view.show(edit app) })
}

// Types the keys, and returns the lines on the screen.
pub fn press(edit app: App, typed: Str) -> List<Text> {
  render(edit app, typed, (80, 24)).text().lines().map(line => "{line}")
}

// Types the keys in a new app.
pub fn after(typed: Str) -> Editor {
  var app = new_app()
  _ = press(edit app, typed)
  app.editor
}

// Saves, and expects the next run to find the same issue.
pub fn expect_is_saved(edit app: App) {
  app.save()
  var next_run = Home("june")
  expect folder.load_issue(edit next_run) == app.editor.issue()
}

pub fn exported() -> Text { io.read_text("june/export/issue.txt") }
