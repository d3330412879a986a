// `e` and `r`, which read the articles' files again. Links are in file_links.tests.
import io
import random
import unicode
import ./app { App }
import ./folder { Home }
import ./issue { Article, Issue }
import ./layout { Layout }
import ./printing
import ./helpers/articles { street_fair }
import ./helpers/building { add_story, at }
import ./helpers/keyboard { enter, place_fair, up }
import ./helpers/manuscript
import ./helpers/session { after, exported, june_folder, new_app, press, render }

with Fs, Disk, FileInfo, FileControl = june_folder()

test "r takes up edits to the files, and that can be undone" {
  var app = new_app()
  expect press(edit app, place_fair + "r")[22] == "No article's file has changed."
  Fs.files["june/fair.txt"] = copy "The fair is off.".bytes
  screen = press(edit app, "r")
  expect screen[1].contains("The fair is off.") and screen[22] == "Took up the edits to fair.txt."
  expect press(edit app, "u")[1].contains("Street fair")

  // This edit leaves the file the same size.
  Fs.files["june/fair.txt"] = street_fair.replace("Street fair", "Street fete").into_bytes()
  expect press(edit app, "r")[1].contains("Street fete")
}

test "e exports the pages, and says if words are left out" {
  expect after(place_fair + "e").message
    == "Exported 1 page to export/issue.txt, with an overflow warning."
  expect exported().starts_with("Street fair\n")
    and exported().ends_with("fair.txt: 6 words left out\n")

  expect after(place_fair + "lp" + enter + enter + "e").message
    == "Exported 2 pages to export/issue.txt."
  expect exported().contains("\x0c(From page 1: FAIR)\n") and not exported().contains("OVERFLOW")
}

test "an export that fails says so" {
  Fs.files["june/export"] = []
  expect after("e").message.starts_with("Can't export: ")
}

const fair_date = "# Spring Fair\n\nThe fair is on May 3."

// The article just fills its frame of three rows.
fn app_with_fair_date() -> App {
  io.save("june/fair.txt", fair_date)
  var app = new_app()
  _ = press(edit app, "a" + enter + up.repeat(7) + enter)
  app
}

test "e takes up a correction, as one step to undo" {
  var app = app_with_fair_date()
  io.save("june/fair.txt", fair_date.replace("May 3", "May 10"))
  screen = press(edit app, "e")
  expect screen[3].contains("The fair is on May 10.")
  expect exported().contains("The fair is on May 10.")
  expect screen[22] == "Exported 1 page to export/issue.txt. Changed: fair.txt."

  expect press(edit app, "e")[22] == "Exported 1 page to export/issue.txt."
  expect press(edit app, "u")[3].contains("The fair is on May 3.")
  expect press(edit app, "e")[3].contains("The fair is on May 10.")
  expect exported().contains("The fair is on May 10.")
}

test "e tells of an edit and of the overflow that it makes" {
  var app = app_with_fair_date()
  io.save("june/fair.txt", fair_date + "\n\nBring a chair.")
  screen = press(edit app, "e")
  expect screen[0].contains("OVERFLOW: 3 words")
  expect exported().ends_with("fair.txt: 3 words left out\n")
  expect screen[22] == "Exported 1 page (overflow). Changed: fair.txt."
}

test "e exports the earlier text of a file that can't be read, and says so" {
  var app = app_with_fair_date()
  io.remove("june/fair.txt")
  expect press(edit app, "e")[22] == "Exported 1 page to export/issue.txt. Can't read fair.txt."
  expect exported().contains("The fair is on May 3.")
}

const sample_layout: [u8] = embed "../sample/issue.json"

// The sample's layout has a copy of each article that's in it.
fn app_with_sample() -> App {
  Fs.files["sample/issue.json"] = copy sample_layout
  var opened = Home("sample")
  issue = folder.load_issue(edit opened)
  for article in issue.articles() { io.save("sample/{article.file}", article.text) }
  App(issue, opened)
}

test "r tells of a file that can't be read, and then of one that has changed" {
  var app = app_with_sample()
  io.remove("sample/crossing.txt")
  io.save("sample/garden.txt", "The garden is off.")
  expect render(edit app, "r", (100, 24)).text().lines()[22]
    == "Can't read crossing.txt, so the earlier text is kept. Took up the edits to garden.txt."
}

test "an export that fails still takes up the edits, as one step to undo" {
  var app = app_with_sample()
  io.save("sample/export", "")
  io.save("sample/garden.txt", "The garden is off.")
  screen = press(edit app, "e")
  expect screen[22].starts_with("Can't export: ")
  expect screen.any(line => line.contains("The garden is off."))
  expect press(edit app, "u").any(line => line.contains("Vacant lot"))
  expect press(edit app, "u")[22] == "There's nothing to undo."
}

// A message gives the files' names or their number after the label, if there are any.
fn expect_tells_of(message: Str, label: Str, files: [Text]) {
  names = files.join(", ").replace("\t", "\u{fffd}")
  if files.is_empty() {
    expect not message.contains(label)
  } else if not message.contains("{label} {names}.") {
    count = files.size.with_noun("file", "files")
    expect message.contains("{label} {count}.")
    expect unicode.display_width(message.replace("{label} {count}.", "{label} {names}.")) > 80
  }
}

test "an export has each article as its file reads, or says that it couldn't be read" (seed: u64) {
  set_time_limit(120s)
  var rng = random.new(seed), issue = Issue.new([1, 12][rng.below(2)])
  for column in 0..3 {
    file = "{column}{["x", "日", "\t"][rng.below(3)].repeat(rng.below(20))}.txt"
    add_story(edit issue, file, "Draft", [at((column + 1, column + 1), (1, 10))])
    io.save("june/{file}", "Draft")
  }

  var app = App(issue, Home("june"))
  for _ in 0..4 {
    for article in issue.articles() {
      path: Path = "june/{article.file}"
      match rng.below(6) {
        0 => io.remove(path)
        1 => io.save(path, [0xff])
        2 | 3 => io.save(path, manuscript.made_up_article(edit rng, 12))
        else => {}
      }
    }

    _ = press(edit app, ["", "", "r", "ru", "u", "U", "p", "eu"][rng.below(8)])
    before = copy app.editor.issue()
    var wanted = copy before, changed = List<Text>(), unreadable = List<Text>()
    for article in before.articles() {
      text = io.read_text("june/{article.file}") catch _ {
        unreadable.push(article.file)
        continue
      }

      if text != article.text { changed.push(article.file) }
      wanted.load(Article(article.file, text))
    }

    message = press(edit app, "e")[22]
    expect app.editor.issue() == wanted and exported() == printing.issue_text(Layout(wanted))
    expect message == app.editor.message
      and message.starts_with("Exported {wanted.page_count} page")
    expect message.contains("overflow") == exported().contains("OVERFLOW")
    expect_tells_of(message, "Changed:", changed)
    expect_tells_of(message, "Can't read", unreadable)
    if not changed.is_empty() {
      _ = press(edit app, "u")
      expect app.editor.issue() == before
    }
  }
}
