// The editor together with its folder, and the dialog that's open over it.
import io
import ./article_dialog
import ./editor { Editor }
import ./folder { Home }
import ./issue { Article, Issue }
import ./notice_dialog
import ./printing
import ./reports { Reading }

pub type Dialog = articles(article_dialog.Picker) | notice(notice_dialog.Draft) | help

pub type App {
  pub editor: Editor,
  pub readonly home: Home,
  pub dialog: Dialog? = none,
  // This is none once issue.json has been found missing, until it's saved again.
  saved_revision: Int? = 0,
  // Why the last save failed, if it did.
  pub readonly save_error: Text? = none,
}

// `issue` is the one that the folder holds.
pub fn App.new(take issue: Issue, take home: Home) -> App { App { editor: Editor(issue), home } }

pub fn App.has_unsaved_changes(self) -> Bool { @editor.revision != @saved_revision }

pub fn App.save(edit self) {
  if not @has_unsaved_changes() { return }
  folder.save_issue(edit @home, @editor.issue()) catch e {
    @save_error = "{e.unquoted()}"
    return
  }

  (@saved_revision, @save_error) = (@editor.revision, none)
}

// If issue.json has been deleted, the layout needs saving even though it hasn't changed.
pub fn App.save_to_leave(edit self) {
  if folder.has_lost_layout(@home) { @saved_revision = none }
  @save()
}

// The articles are read again first, so that the pages have any corrections.
pub fn App.export(edit self) {
  reading = @reread_articles()
  folder.save_pages(@home, @editor.issue(), printing.issue_text(@editor.layout)) catch e {
    @editor.message = match e {
      io.Error(problem) => reports.of_failed_export(problem.unquoted(), reading)
      folder.LinkedArticle(linked) => reports.of_linked_article(linked.file, reading)
    }

    return
  }

  has_overflow = not @editor.layout.overflows().is_empty()
  @editor.message = reports.of_export(@editor.issue().page_count, has_overflow, reading)
}

// Takes up any edits to the articles' files. An article whose file can't be read keeps its text.
pub fn App.reread_articles(edit self) -> Reading {
  var edited = List<Article>(), unreadable = List<Text>()
  for article in @editor.issue().articles() {
    latest = folder.read_article(@home, article.file) catch _ {
      unreadable.push(article.file)
      continue
    }

    if latest.text != article.text { edited.push(latest) }
  }

  if not edited.is_empty() { @editor.update_articles(edited) }
  Reading { changed: edited.map(article => article.file), unreadable }
}
