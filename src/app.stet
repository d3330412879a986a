// The editor together with its folder, and the dialog that's open over it.
import ./article_dialog
import ./editor { Editor }
import ./folder
import ./issue { Issue }
import ./notice_dialog
import ./printing

pub type Dialog = articles(article_dialog.Picker) | notice(notice_dialog.Draft)

pub type App {
  pub editor: Editor,
  // The issue's folder.
  pub readonly home: Path,
  pub dialog: Dialog? = none,
  saved_revision: Int = 0,
  // Why the last save failed, if it did.
  pub readonly save_error: Text? = none,
}

// `issue` is the one that the folder holds.
pub fn App.new(take issue: Issue, take home: Path) -> App { App { editor: Editor(issue), home } }

pub fn App.has_unsaved_changes(self) -> Bool { @editor.revision != @saved_revision }

pub fn App.save(edit self) {
  if not @has_unsaved_changes() { return }
  folder.save_issue(@home, @editor.issue()) catch e {
    @save_error = "{e.unquoted()}"
    return
  }

  (@saved_revision, @save_error) = (@editor.revision, none)
}

pub fn App.export(edit self) {
  folder.save_pages(@home, printing.issue_text(@editor.layout)) catch e {
    @editor.message = "Can't export: {e.unquoted()}"
    return
  }

  pages = Int(@editor.issue().page_count).with_noun("page", "pages")
  caution = if @editor.layout.overflows().is_empty() { "" } else { ", with an overflow warning" }
  @editor.message = "Exported {pages} to {folder.export_name}{caution}."
}
