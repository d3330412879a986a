// newsletter FOLDER
//
// Lays out a newsletter on the terminal. The layout is saved in FOLDER as it changes.
import cli
import io
import screen_io { ScreenIo }
import system
import terminal
import extra/term_ui as ui
import ./app { App }
import ./editor { has_no_history }
import ./folder { Home }
import ./reports
import ./saved
import ./view

// Files are only written to save the layout or to export. Which files those are is only tested.
claim never uses files except [files.read, io.lock, folder.save_issue, folder.save_pages]

// Lays out a newsletter from the .txt files in FOLDER.
data Options { folder: cli.File }

Options is cli.Cli { folder as "FOLDER" }

// How long the program has to finish after a signal such as SIGTERM.
const time_to_stop = 5s

// No key uses Alt, so Esc and a quick second key are two keys.
const screen_options = ui.Options { uses_mouse: false, uses_alt: false }

type Failure { message: LogLine }

// Takes over the terminal, runs the view until it ends, and then puts the terminal back.
fn run_on_screen(edit app: App) -> ui.Ending {
  // Undo only takes back what the user has done in this run.
  proved require has_no_history(app.editor)

  (ending, received) = terminal.full_screen(time_to_stop, screen => with ScreenIo = screen.io() {
    ui.run(edit app, screen_options, (edit draft, edit provider) => with ui.View = edit provider {
      view.show(edit draft)
    })
  })

  // If a signal stopped the program, it exits by that signal once main has returned.
  if received is some(signal) { Signals.exit_with_signal(signal) }
  ending
}

fn run(path: Path) -> ui.Ending {
  // Two copies of the program would save over each other's work.
  _lock = io.lock("{path}/", 0s) catch e {
    if e.reason is :busy {
      fail Failure { message: "that issue is open in another window" }
    }

    fail Failure { message: "can't open the folder: {e}" }
  }

  var home = Home(path) catch e { fail Failure { message: "can't open the folder: {e}" } }
  issue = folder.load_issue(edit home) catch e {
    fail Failure {
      message: match e {
        io.Error(problem) => "can't read the layout: {problem}"
        saved.Damaged(damage) =>
          "issue.json isn't a valid layout: {system.unquoted_line(damage.reason)}"
      },
    }
  }

  var app = App(issue, home)
  reading = app.reread_articles()
  app.editor.message = reports.of_reading(reading)
  app.editor.forget_history()
  ending = run_on_screen(edit app) catch e {
    fail Failure { message: "can't use the terminal: {e}" }
  }

  app.save_to_leave()

  // The screen may have closed too soon to name a copy, or for her to read it.
  for name in app.home.copies { io.print_error("newsletter: {reports.of_copy(name)}") }

  if app.save_error is some(reason) {
    Console.print(saved.encode(app.editor.issue()))
    fail Failure {
      message: "can't save the layout, so it's printed above: {system.unquoted_line(reason)}",
    }
  }

  ending
}

// Returns the path of the folder that the command line names, in a form that files' names can be
// joined to. Only one that ends in "/.", such as "sample/.", needs any work: a Path keeps "/./" as
// a mark of its own, so "sample/./issue.json" would be invalid. Adding a slash to the Setting
// first avoids that, since a Setting's "/./" is dropped as it becomes a Path.
fn path_of(given: cli.File) -> Path {
  if not given.text().ends_with("/.") { return given.path() }
  with_slash: system.Setting = "{given.setting()}/"
  "{with_slash}"
}

fn main() -> u8 {
  options = cli.read<Options>("newsletter") catch e { return cli.report(e) }
  ending = run(path_of(options.folder)) catch e { return io.report(1, "newsletter: {e.message}") }
  match ending {
    :quit => 0
    :interrupted => 130  // as a shell reports Ctrl-C
  }
}
