// The issue's folder, which holds the articles as text files, the layout in issue.json, and the
// finished pages in export/.
import io
import ./issue { Article, Issue }
import ./saved

// Returns the names of the folder's text files, in order.
pub fn article_files(folder: Path) -> List<Text> {
  io.list(folder).filter_map(entry => {
    is_text = entry.name.lower_ascii().ends_with(".txt") and not entry.name.starts_with(".")
    if is_text and entry.stat.kind is not :folder { entry.name } else { none }
  })
}

pub fn read_article(folder: Path, file: Str) -> Article {
  path: Path = "{folder}/{file}"

  // Reading a named pipe would freeze the screen.
  if io.stat(path) is some(stat) and stat.kind is not :file { fail io.error(path, :not_file) }
  Article(file, io.read_text(path))
}

// A folder with no layout yet has an issue of one blank page.
pub fn load_issue(folder: Path) -> Issue {
  bytes = io.read("{folder}/issue.json") catch io.Error { reason: :missing, .. } {
    return Issue.new()
  }

  saved.decode(bytes)
}

pub fn save_issue(folder: Path, issue: Issue) {
  io.save("{folder}/issue.json", saved.encode(issue))
}

pub const export_name = "export/issue.txt"

// The pages have a folder of their own, so that they can't replace an article or be taken for one.
pub fn save_pages(folder: Path, pages: Str) {
  io.make_folders("{folder}/export")
  io.save("{folder}/export/issue.txt", pages)
}
