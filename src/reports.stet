// What the user is told about reading the articles again, saving the layout and exporting the
// pages.
import printf
import unicode
import ./folder { export_name }
import ./grid { Page }

// The files whose text had changed when they were read again, and those that couldn't be read.
pub data Reading { changed: List<Text> = [], unreadable: List<Text> = [] }

// This is empty if there's nothing to tell.
pub fn of_reading(reading: Reading) -> Text {
  var sentences = List<Text>()
  if not reading.unreadable.is_empty() {
    sentences.push("Can't read {reading.unreadable.join(", ")}, so the earlier text is kept.")
  }

  if not reading.changed.is_empty() {
    sentences.push("Took up the edits to {reading.changed.join(", ")}.")
  }

  sentences.join(" ")
}

// `r` always gets an answer.
pub fn of_requested_reading(reading: Reading) -> Text {
  if reading == Reading {} { "No article's file has changed." } else { of_reading(reading) }
}

pub fn of_failed_save(reason: Str) -> Text { " NOT SAVED: {reason} " }

pub fn of_refused_quit() -> Text {
  "The layout isn't saved. Ctrl-C leaves anyway, and prints it."
}

pub fn of_copy(name: Str) -> Text { "Another program's issue.json was kept as {name}." }

pub fn of_export(page_count: Page, has_overflow: Bool, reading: Reading) -> Text {
  exported = "Exported {Int(page_count).with_noun("page", "pages")}"
  brief = "{exported}{if has_overflow { " (overflow)" } else { "" }}."
  full =
    "{exported} to {export_name}{if has_overflow { ", with an overflow warning" } else { "" }}."
  fit([full, brief], reading) else (brief + reading.counts())
}

// A reason starts with a path, so that's the end that is cut.
pub fn of_failed_export(reason: Str, reading: Reading) -> Text {
  fit(["Can't export: {reason}."], reading) else {
    counts = reading.counts()
    cut = unicode.truncate_start(reason, room_beside("Can't export: .{counts}"))
    "Can't export: {cut}.{counts}"
  }
}

// The article's name matters most, so it's only cut if there's no room for it alone.
pub fn of_linked_article(file: Str, reading: Reading) -> Text {
  name = printf.replace_control_chars(file)
  brief = "Can't export over {unicode.truncate(name, room_beside("Can't export over ."))}."
  full = "Can't export: {name} is linked to {export_name}."
  fit([full, brief], reading) else brief
}

// All of an export's report has to show on a screen this wide.
const screen_width = 80

fn room_beside(text: Str) -> Int { screen_width - unicode.display_width(text) }

// Returns an opening and then a summary of the files, or none if no pair fits the screen. It tries
// every opening before it settles for a later summary.
fn fit(openings: [Text], reading: Reading) -> Text? {
  for files in reading.summaries() {
    width = unicode.display_width(files)
    if openings.first_where(text => width <= room_beside(text)) is some(opening) {
      return opening + files
    }
  }

  none
}

// Returns the ways to tell of the files, from naming them all to only counting them. Those that
// couldn't be read matter more, so they keep their names longer.
fn Reading.summaries(self) -> List<Text> {
  changes = wordings("Changed:", @changed)
  wordings("Can't read", @unreadable)
    .flat_map(unreadable => changes.map(changed => unreadable + changed))
}

fn Reading.counts(self) -> Text { @summaries().last() else panic("there's always a wording") }

// Returns a sentence that names the files, and then one that counts them.
fn wordings(label: Str, files: [Text]) -> List<Text> {
  if files.is_empty() { return [""] }
  names = printf.replace_control_chars(files.join(", "))
  [" {label} {names}.", " {label} {files.size.with_noun("file", "files")}."]
}
