// When the layout is saved: soon after a change, before Ctrl-Z suspends the program, and on
// leaving.
part of app

const save_interval = 500ms

pub fn App.needs_saving(self) -> Bool { @has_lost_layout or @editor.revision != @saved_revision }

pub fn App.save(edit self) {
  if not @needs_saving() { return }
  folder.save_issue(edit @home, @editor.issue()) catch e {
    @save_error = "{e.unquoted()}"
    return
  }

  (@saved_revision, @has_lost_layout, @save_error) = (@editor.revision, false, none)
}

// The view calls this every time that it runs, after the keys that may change the issue.
pub fn App.autosave(edit self) {
  // No timer runs while the program is suspended. The key is passed on, for `ui.run` to suspend it.
  ui.intercept_keys(event => {
    if event is :key(:char('z'), :ctrl) { @save() }
    false
  })

  // A save that fails is tried again at the next beat.
  if @needs_saving() and ui.every("save", save_interval) { @save() }
}

// If issue.json has been deleted, the layout needs saving even though it hasn't changed.
pub fn App.save_to_leave(edit self) {
  if folder.has_lost_layout(@home) { @has_lost_layout = true }
  @save()
}
