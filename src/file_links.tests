// Saving and exporting in a folder where some of the files are links.
import file_details
import io
import random
import system
import ./app { App }
import ./folder { Home }
import ./issue { Article, Issue }
import ./helpers/articles { street_fair }
import ./helpers/keyboard { enter }
import ./helpers/session { after, expect_is_saved, exported, june_folder, new_app, press }

with Fs, Disk, FileInfo, FileControl = june_folder()

test "leaving puts the layout back if issue.json is a link to a file that has been deleted" {
  var app = new_app()
  file_details.make_symlink("layout.json", "june/issue.json")
  _ = press(edit app, "p")
  app.save()
  before = copy Fs.files
  io.remove("june/layout.json")
  _ = press(edit app, "q")
  expect Fs.files == before
}

test "a copy's name isn't free if a folder or a link has it" {
  var app = new_app()
  io.make_folders("june/issue-replaced-1.json")
  file_details.make_symlink("fair.txt", "june/issue-replaced-2.json")
  file_details.make_symlink("../nowhere", "june/issue-replaced-3.json")
  io.save("june/issue.json", "another layout")
  _ = press(edit app, "p")
  expect_is_saved(edit app)
  expect io.read_text("june/issue-replaced-4.json") == "another layout"
  expect io.read_text("june/fair.txt") == street_fair
}

test "an article that's a link to issue.json can be placed, and saves go ahead" {
  var app = new_app()
  _ = press(edit app, "p")
  app.save()
  file_details.make_symlink("issue.json", "june/a.txt")
  _ = press(edit app, "a" + enter + enter)
  expect app.editor.issue().articles().map(article => article.file) == ["a.txt"]
  expect_is_saved(edit app)
  expect io.read("june/a.txt") == io.read("june/issue.json") and app.home.copies.is_empty()
}

test "an export doesn't follow a link to an article" {
  Fs.files["june/issue.txt"] = copy street_fair.bytes
  if each(true, false) {
    file_details.make_symlink(".", "june/export")
  } else {
    io.make_folders("june/export")
    file_details.make_symlink("../issue.txt", "june/export/issue.txt")
  }

  message = after("e").message
  expect io.read_text("june/issue.txt") == street_fair
  expect message.starts_with("Can't export: ")
}

test "an export is refused if an article is a link to it" {
  Fs.files["june/export/issue.txt"] = copy "Hello there.".bytes
  file_details.make_symlink("export/issue.txt", "june/a.txt")
  message = after("a" + enter + enter + "e").message
  expect exported() == "Hello there."
  expect message == "Can't export: a.txt is linked to export/issue.txt."
}

test "other links don't stop an export, even one to it that isn't in the issue" {
  Fs.files["june/export/issue.txt"] = copy "Hello there.".bytes
  Fs.files["june/drafts/a.txt"] = copy street_fair.bytes
  file_details.make_symlink("drafts/a.txt", "june/a.txt")
  file_details.make_symlink("export/issue.txt", "june/latest.txt")
  expect after("a" + enter + enter + "e").message == "Exported 1 page to export/issue.txt."
  expect exported().starts_with("Street fair\n") and io.read_text("june/a.txt") == street_fair
}

// Some ways to the export, some to each other, and some elsewhere or nowhere. They're as seen from
// a folder in the issue's, or beside it.
const link_targets: List<Text> = [
  "../june/export/issue.txt",
  "/here/june/export/issue.txt",
  "../june/drafts/../export/issue.txt",
  "../june/latest/issue.txt",
  "../june/a.txt",
  "../june/b.txt",
  "../june/drafts/c.txt",
  "../elsewhere/d.txt",
  "../june/export/other.txt",
  "../june/fair.txt",
  "../june/fair.txt/below",
  "../june/nowhere/issue.txt",
]

fn text_in(file: Str) -> Text? {
  path: Path = "june/{file}"
  io.read_text(path.any_links()) catch _ { return none }
}

test "an export never changes what an article's file reads, and is refused only if it would" (
  seed: u64,
) {
  set_time_limit(120s)
  var rng = random.new(seed), issue = Issue.new()
  has_export = rng.below(2) == 0
  if has_export or rng.below(2) == 0 { io.make_folders("june/export") }
  if has_export { io.save("june/export/issue.txt", "Hello there.") }
  io.make_folders("june/drafts")
  io.make_folders("elsewhere")
  file_details.make_symlink("export", "june/latest")

  links: List<Path> = ["june/a.txt", "june/b.txt", "june/drafts/c.txt", "elsewhere/d.txt"]
  for index, link in links {
    var target = copy link_targets[rng.below(link_targets.size)]
    if index == 2 { target = target.replace("../june/", "../") }
    if index < 2 and rng.below(3) > 0 { target = target.replace("../june/", "") }
    if has_export and rng.below(6) == 0 {
      file_details.make_hard_link("june/export/issue.txt", link)
    } else {
      file_details.make_symlink(system.any_path(target), link)
    }
  }

  files = ["a.txt", "b.txt", "fair.txt"].filter(_ => rng.below(4) > 0)
  for file in files { issue.load(Article(file, "Draft")) }
  (texts, pages) = (files.map(file => text_in(file)), io.stat("june/export/issue.txt"))
  var app = App(issue, Home("june"))
  message = press(edit app, "e")[22]
  expect files.map(file => text_in(file)) == texts
  is_written = io.stat("june/export/issue.txt") != pages

  // Writing to the export shows which files lead to it.
  io.make_folders("june/export")
  io.save("june/export/issue.txt", "Overwritten")
  if files.first_where(file => text_in(file) == "Overwritten") is some(file) {
    full = "Can't export: {file} is linked to export/issue.txt."
    expect not is_written
    expect message.starts_with(full)
      or (message.strip_prefix("Can't export over {file}.") is some(rest)
        and (full + rest).size > 80)
  } else {
    expect is_written and message.starts_with("Exported 1 page")
  }
}
