// The issue's folder, which holds the articles as text files, the layout in issue.json, and the
// finished pages in export/.
import file_details
import io
import ./issue { Article, Issue }
import ./saved

// The folder that was opened. It can be renamed while the program runs, and another can take its
// name, so its path alone isn't enough.
pub type Home {
  opened_at: Path,
  identity: io.Stat,
  // What the program last read or wrote in issue.json. It's shared, as every key copies a Home.
  known: Frozen<List<u8>>? = none,
  // What it last tried to write there. A save that fails may still have replaced the file.
  attempted: Frozen<List<u8>>? = none,
  // The files in which this run has kept what other programs put in issue.json.
  pub readonly copies: List<Text> = [],
}

pub fn Home.new(take path: Path) -> Home {
  identity = io.stat(path) else fail io.error(path, :missing)
  Home { opened_at: path, identity }
}

pub fn Home.name(self) -> Text { @opened_at.display() }

// Fails if the path no longer leads to this folder.
fn Home.path(self) -> Path {
  if io.stat(@opened_at) is some(stat) and stat.is_same_file(@identity) { return @opened_at }
  fail io.Error { path: "{@name()} (moved or replaced)", reason: :missing }
}

// Returns the names of the folder's text files, in order.
pub fn article_files(home: Home) -> List<Text> {
  io.list(home.path()).filter_map(entry => {
    is_text = entry.name.lower_ascii().ends_with(".txt") and not entry.name.starts_with(".")
    if is_text and entry.stat.kind is not :folder { entry.name } else { none }
  })
}

// Reading a named pipe would freeze the screen.
fn refuse_unless_file(path: Path) {
  if io.stat(path) is some(stat) and stat.kind is not :file { fail io.error(path, :not_file) }
}

pub fn read_article(home: Home, file: Str) -> Article {
  path: Path = "{home.path()}/{file}"
  refuse_unless_file(path)
  Article(file, io.read_text(path))
}

fn layout_path(folder: Path) -> Path { "{folder}/issue.json" }

// Returns none if there's no issue.json.
fn read_layout(folder: Path) -> List<u8>? {
  path = layout_path(folder)
  refuse_unless_file(path)
  io.read(path) catch io.Error { reason: :missing, .. } { return none }
}

// A folder with no layout yet has an issue of one blank page.
pub fn load_issue(edit home: Home) -> Issue {
  bytes = read_layout(home.path()) else return Issue.new()
  issue = saved.decode(bytes)
  home.known = Frozen.of(bytes)
  issue
}

// Whether this run has read or written an issue.json that's now missing. A folder that has moved or
// can't be looked in may well still have it.
pub fn has_lost_layout(home: Home) -> Bool {
  if home.known is none { return false }
  stat = io.stat(layout_path(home.path())) catch _ { return false }
  stat is none
}

pub fn save_issue(edit home: Home, issue: Issue) {
  // Whatever issue.json is found to hold is the program's own, or has been saved in a new file.
  claim before io.save(_, _) {
    last read_layout returned found
      and if found is some(bytes) {
        (old home).is_own(bytes) or io.save_new(data: bytes) returned _
      }
  }

  folder = home.path()
  mine = Frozen.of(saved.encode(issue).into_bytes())
  if read_layout(folder) is some(bytes) {
    if not home.is_own(bytes) { home.copies.push(keep_copy(folder, bytes)) }
    home.known = Frozen.of(bytes)
  }

  home.attempted = mine
  io.save(layout_path(folder), mine.value)
  home.known = mine
}

fn Home.is_own(self, bytes: [u8]) -> Bool {
  (@known is some(known) and known.value == bytes)
    or (@attempted is some(attempted) and attempted.value == bytes)
}

// Returns the copy's name, which has the first number that's free.
fn keep_copy(folder: Path, bytes: [u8]) -> Text {
  var number = 1
  loop {
    name = "issue-replaced-{number}.json"
    path: Path = "{folder}/{name}"
    if not io.exists(path) {
      io.save_new(path, bytes, wait: 0s)
      return name
    }

    number += 1
  }
}

pub const export_name = "export/issue.txt"

// This article's file leads to the export, so the pages would replace its text.
pub data LinkedArticle { file: Text }

// The pages have a folder of their own, so that they can't replace an article or be taken for one.
// A link could lead back to an article, so this uses a Folder, which follows none.
pub fn save_pages(home: Home, issue: Issue, pages: Str) {
  path = home.path()
  folder = io.Folder.open_to_edit(path)

  // This comes first, since a link into a folder that's missing can't be followed.
  folder.make_folders("export")
  for article in issue.articles() {
    if leads_to_export(path, article.file) { fail LinkedArticle { file: article.file } }
  }

  folder.save(export_name, pages)
}

// A link counts even if there's no export yet, or if it goes out of the folder and back in. The
// opt-outs are for those, and what they find is only compared, and never opened. A hard link
// doesn't count, as it keeps its text when the export is replaced.
fn leads_to_export(folder: Path, file: Str) -> Bool {
  named: Path = "{folder}/{file}"
  link = named.any_links()
  export = (folder.inside(export_name) else panic("that's a valid name")).any_links()
  {
    target = if io.stat(link) is none { file_details.resolve_link(link) } else { link }
    io.is_within(target, export)
  } catch io.Error { reason: :missing | :not_folder | :invalid | :denied, .. } {
    false  // It ends outside the folder, or nowhere.
  }
}
