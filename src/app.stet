// The editor together with its folder, and the dialog that's open over it.
part saving

import io
import extra/term_ui as ui
import ./article_dialog
import ./editor { Editor }
import ./folder { Home }
import ./issue { Article, Issue }
import ./notice_dialog
import ./printing
import ./reports { Reading }

pub type Dialog = articles(article_dialog.Picker) | notice(notice_dialog.Draft) | help

pub type App {
  pub editor: Editor,
  pub readonly home: Home,
  pub dialog: Dialog? = none,
  // The editor's revision when the layout was last read or saved.
  saved_revision: Int = 0,
  // issue.json was found to be missing on leaving, and hasn't been saved since.
  has_lost_layout: Bool = false,
  // Why the last save failed, if it did.
  pub readonly save_error: Text? = none,
}

// `issue` is the one that the folder holds.
pub fn App.new(take issue: Issue, take home: Home) -> App { App { editor: Editor(issue), home } }

// The articles are read again first, so that the pages have any corrections.
pub fn App.export(edit self) {
  reading = @reread_articles()
  folder.save_pages(@home, @editor.issue(), printing.issue_text(@editor.layout)) catch e {
    @editor.message = match e {
      io.Error(problem) => reports.of_failed_export(problem.unquoted(), reading)
      folder.LinkedArticle(linked) => reports.of_linked_article(linked.file, reading)
    }

    return
  }

  has_overflow = not @editor.layout.overflows().is_empty()
  @editor.message = reports.of_export(@editor.issue().page_count, has_overflow, reading)
}

// Takes up any edits to the articles' files. An article whose file can't be read keeps its text.
pub fn App.reread_articles(edit self) -> Reading {
  var edited = List<Article>(), unreadable = List<Text>()
  for article in @editor.issue().articles() {
    latest = folder.read_article(@home, article.file) catch _ {
      unreadable.push(article.file)
      continue
    }

    if latest.text != article.text { edited.push(latest) }
  }

  if not edited.is_empty() { @editor.update_articles(edited) }
  Reading { changed: edited.map(article => article.file), unreadable }
}
