// The issue's folder, which holds the articles as text files, the layout in issue.json, and the
// finished pages in export/.
import io
import ./issue { Article, Issue }
import ./saved

// The folder that was opened. It can be renamed while the program runs, and another can take its
// name, so its path alone isn't enough.
pub type Home { opened_at: Path, identity: io.Stat }

pub fn Home.new(take path: Path) -> Home {
  identity = io.stat(path) else fail io.error(path, :missing)
  Home { opened_at: path, identity }
}

pub fn Home.name(self) -> Text { @opened_at.display() }

// Fails if the path no longer leads to this folder.
fn Home.path(self) -> Path {
  if io.stat(@opened_at) is some(stat) and stat.is_same_file(@identity) { return @opened_at }
  fail io.Error { path: "{@name()} (moved or replaced)", reason: :missing }
}

// Returns the names of the folder's text files, in order.
pub fn article_files(home: Home) -> List<Text> {
  io.list(home.path()).filter_map(entry => {
    is_text = entry.name.lower_ascii().ends_with(".txt") and not entry.name.starts_with(".")
    if is_text and entry.stat.kind is not :folder { entry.name } else { none }
  })
}

pub fn read_article(home: Home, file: Str) -> Article {
  path: Path = "{home.path()}/{file}"

  // Reading a named pipe would freeze the screen.
  if io.stat(path) is some(stat) and stat.kind is not :file { fail io.error(path, :not_file) }
  Article(file, io.read_text(path))
}

// A folder with no layout yet has an issue of one blank page.
pub fn load_issue(home: Home) -> Issue {
  folder = home.path()
  bytes = io.read("{folder}/issue.json") catch io.Error { reason: :missing, .. } {
    return Issue.new()
  }

  saved.decode(bytes)
}

pub fn save_issue(home: Home, issue: Issue) {
  io.save("{home.path()}/issue.json", saved.encode(issue))
}

pub const export_name = "export/issue.txt"

// The pages have a folder of their own, so that they can't replace an article or be taken for one.
// A link could lead back to an article, so this uses a Folder, which follows none.
pub fn save_pages(home: Home, pages: Str) {
  folder = io.Folder.open_to_edit(home.path())
  folder.make_folders("export")
  folder.save(export_name, pages)
}
