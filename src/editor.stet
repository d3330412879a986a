// The state of the interface, and what the user can do to it. Nothing here knows about keys, the
// screen or files. A command that can't be done fails with a Refusal or a Hint, and changes
// nothing.
part placing, shaping

import ./grid {
  Area, Column, Down, Page, Row, column_count, column_step, column_width, page_rows, page_width,
}
import ./heights
import ./issue { Article, Issue, Refusal }
import ./layout { Layout }
import ./notice { Notice }

// The cursor is one column wide, since that's the narrowest that a frame can be.
pub data Cursor { page: Page = 1, column: Column = 0, row: Row = 0 }

pub fn Cursor.area(self) -> Area {
  left = @column * column_step
  Area { page: @page, left, right: left + column_width, top: @row, bottom: @row + 1 }
}

// Something on a page that can be selected.
pub type Item = frame(Area) | notice(Area)

pub fn Item.area(self) -> Area {
  match self {
    :frame(area) | :notice(area) => area
  }
}

pub table Hint      | message: Str {
  nothing_selected  | "Put the cursor on a frame or a notice first."
  no_frame_selected | "Put the cursor on a frame first."
  smallest          | "It can't be any smaller."
  no_article        | "This frame has no article to fit."
  no_words          | "This frame's article has no words to fit."
  ends_earlier      | "The article ends in an earlier frame."
  too_much_text     | "The article wouldn't end here even at the foot of the page."
  first_page        | "This is the first page."
  last_page         | "This is the last page."
  no_room           | "No page that way has room for it."
  nothing_to_undo   | "There's nothing to undo."
  nothing_to_redo   | "There's nothing to redo."
}

// Forward or backward.
pub type Way = Int where it == 1 or it == -1

pub type Tool = move | size

// While an item is being shaped, `before` is what canceling goes back to.
pub type Mode = browsing | shaping(Tool, before: Snapshot) | linking(source: Area)

pub type Snapshot { issue: Frozen<Issue>, cursor: Cursor, selected: Item? }

pub type Editor {
  // This is copied for every key, so it's shared.
  pub readonly layout: Frozen<Layout>,
  // This goes up whenever the issue changes.
  pub readonly revision: Int = 0,
  pub readonly cursor: Cursor = Cursor {},
  pub readonly selected: Item? = none,
  pub readonly mode: Mode = :browsing,
  past: List<Snapshot> = [],
  undone: List<Snapshot> = [],
  // What the last key did, or why it did nothing.
  pub message: Text = "",
}
  // The layout is only saved if the revision has moved, so every change has to move it. `attempt`
  // just runs the commands that this covers.
  claim every method except [attempt] {
    @revision > old @revision or (@revision == old @revision and @layout.issue == old @layout.issue)
  }

pub fn Editor.new(take issue: Issue) -> Editor {
  var editor = Editor { layout: Frozen.of(Layout(issue)) }
  editor.select_at_cursor()
  editor
}

pub fn Editor.issue(self) -> read Issue { @layout.issue }

// Runs a command, and shows the reason if it can't be done.
pub fn Editor.attempt(edit self, command: fn(edit Editor) fails Refusal | Hint) {
  @message.clear()
  command(edit self) catch e {
    @message = match e {
      Refusal(refusal) => refusal.message
      Hint(hint) => hint.message
    }
  }
}

fn Editor.snapshot(self) -> Snapshot {
  Snapshot { issue: Frozen.of(@issue()), cursor: @cursor, selected: @selected }
}

fn Editor.restore(edit self, snapshot: Snapshot) {
  @set_issue(snapshot.issue.value)
  (@cursor, @selected) = (snapshot.cursor, snapshot.selected)
}

// Every change to the issue comes through here, so the text is always flowed afresh.
fn Editor.set_issue(edit self, take issue: Issue) {
  @layout = Frozen.of(Layout(issue))
  @revision += 1
}

// Makes a change that can be undone.
fn Editor.change<E>(edit self, apply: fn(edit Issue) fails E) {
  var issue = copy @issue()
  apply(edit issue)
  before = @snapshot()
  @set_issue(issue)
  @remember(before)
}

fn Editor.remember(edit self, take before: Snapshot) {
  if before.issue.value == @issue() { return }
  @past.push(before)
  @undone.clear()
}

pub spec fn has_no_history(editor: Editor) -> Bool {
  editor.past.size == 0 and editor.undone.size == 0
}

pub fn Editor.forget_history(edit self) {
  claim has_no_history(self)

  (@past, @undone) = ([], [])
}

pub fn Editor.undo(edit self) {
  earlier = @past.pop() else fail Hint.nothing_to_undo
  @undone.push(@snapshot())
  @restore(earlier)
}

pub fn Editor.redo(edit self) {
  later = @undone.pop() else fail Hint.nothing_to_redo
  @past.push(@snapshot())
  @restore(later)
}

// The cursor stops at the edges of the page.
pub fn Editor.move_cursor(edit self, across: Int, down: Int) {
  @cursor.column = (@cursor.column + across).clamp(0, column_count - 1)
  @cursor.row = (@cursor.row + down).clamp(0, page_rows - 1)
  @select_at_cursor()
}

// A notice is on top, so it comes before a frame.
fn Editor.select_at_cursor(edit self) {
  under = @items().filter(item => item.area().overlaps(@cursor.area()))
  @selected = under.first_where(item => item is :notice(_)) else under.first()
}

// Selects an item, and puts the cursor at its top left.
fn Editor.select(edit self, item: Item) {
  area = item.area()
  @selected = item
  @cursor = Cursor { page: area.page, column: area.left / column_step, row: area.top }
}

// Everything that can be selected, page by page and column by column. Only frames can be linked.
fn Editor.items(self) -> List<Item> {
  frames = @issue().frame_areas().map(frame => Item.frame(frame))
  notices = @issue().notices.map(notice => Item.notice(notice.area))
  items = if @mode is :linking(_) { frames } else { frames + notices }
  items.sorted_by(item => reading_position(item.area()))
}

fn reading_position(area: Area) -> (Int, Int, Int) {
  (area.page, area.left / column_step, area.top)
}

// Selects the next item if `way` is 1, or the previous one if it's -1. It goes round at the ends.
pub fn Editor.select_next(edit self, way: Way) {
  items = @items()
  if items.is_empty() { return }
  cursor = reading_position(@cursor.area())
  passed = items.count(item => reading_position(item.area()) < cursor)
  index = match items.find_where(item => item == @selected) {
    some(current) => current + way
    none => if way > 0 { passed } else { passed - 1 }
  }

  @select(items[index.floor_mod(items.size)])
}

pub fn Editor.turn_page(edit self, way: Way) {
  page = @cursor.page + way
  if page < 1 { fail Hint.first_page }
  if page > @issue().page_count { fail Hint.last_page }
  @cursor.page = page
  @select_at_cursor()
}

// Adds a page after this one, and turns to it.
pub fn Editor.add_page(edit self) {
  page = @cursor.page
  @change((edit issue) => issue.insert_page_after(page))
  if @mode is :linking(source) and source.page > page {
    @mode = :linking(Area { ..source, page: source.page + 1 })
  }

  @cursor = Cursor { page: page + 1 }
  @select_at_cursor()
}

pub fn Editor.remove_page(edit self) {
  page = @cursor.page
  @change((edit issue) => issue.remove_page(page))
  @cursor.page = min(page, @issue().page_count)
  @select_at_cursor()
}

pub fn Editor.remove_selected(edit self) {
  match @selected else fail Hint.nothing_selected {
    :frame(frame) => @change((edit issue) => issue.remove_frame(frame))
    :notice(area) => @change((edit issue) => issue.remove_notice(area))
  }

  @select_at_cursor()
}
