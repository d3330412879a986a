// Drawing, moving and resizing. The text is flowed again at every step, and the steps are kept or
// canceled together.
part of editor

// The height that a new frame starts at, if there's room.
const first_height = 10

// Frames go sideways a column at a time, which keeps them on the columns.
fn Item.step(self) -> Int {
  match self {
    :frame(_) => column_step
    :notice(_) => 1
  }
}

// Puts an item at another area, and returns it as it is there.
fn reshape(edit issue: Issue, item: Item, area: Area) -> Item {
  match item {
    :frame(frame) => {
      issue.reshape_frame(frame, area)
      :frame(area)
    }
    :notice(was) => :notice(rewrite_notice(edit issue, was, issue.notice_at(was).text, area))
  }
}

// Returns the area that the notice takes, which depends on its text.
fn rewrite_notice(edit issue: Issue, was: Area, text: Str, area: Area) -> Area {
  changed = issue.notice_at(was).changed(text, area) else fail Refusal.notice_too_big
  issue.put_notice(changed, replacing: was)
  changed.area
}

// Puts a notice at the free place that's nearest to the cursor, for the user to move.
pub fn Editor.add_notice(edit self, text: Str) {
  sized =
    Notice.fit(text, Area { ..@cursor.area(), top: 0, bottom: 1 }) else fail Refusal.notice_too_big
  wanted = sized.area.shifted(0, min(@cursor.row, page_rows - sized.area.height()))
    else panic("that's within the page")

  var issue = copy @issue()
  for area in places_near(wanted, 1) {
    placed = Notice.fit(text, area) else panic("it fitted an area of this size")
    issue.put_notice(placed) catch _ { continue }
    @mode = :shaping(:move, @snapshot())
    return @set_shaped(issue, :notice(area))
  }

  fail Refusal.notice_too_big
}

// Returns the text of the notice that's being shaped, if it's a new one, which canceling would
// drop.
pub fn Editor.new_notice_text(self) -> Text? {
  :shaping(_, before) = @mode else return none
  some(:notice(area)) = @selected else return none
  if before.issue.notices.size == @issue().notices.size { return none }
  @issue().notice_at(area).text
}

pub fn Editor.reword_notice(edit self, was: Area, text: Str) {
  var area = was
  @change((edit issue) => area = rewrite_notice(edit issue, was, text, was))
  @select(:notice(area))
}

// Starts a frame at the cursor, for the user to stretch.
pub fn Editor.draw_frame(edit self) {
  @draw_frame_and((edit _issue, _frame) => {})
}

// The same, where `connect` puts the new frame in a chain.
fn Editor.draw_frame_and<E>(edit self, connect: fn(edit Issue, Area) fails E) {
  var issue = copy @issue(), frame = @cursor.area()
  issue.add_frame(frame)
  while frame.height() < first_height {
    taller = frame.stretched(0, 1) else break
    issue.reshape_frame(frame, taller) catch _ { break }
    frame = taller
  }

  connect(edit issue, frame)
  @mode = :shaping(:size, @snapshot())
  @set_shaped(issue, :frame(frame))
}

// Starts to move or resize the selected item, or changes from one to the other.
pub fn Editor.use_tool(edit self, tool: Tool) {
  item = @selected else fail Hint.nothing_selected
  before = if @mode is :shaping(_, earlier) { earlier } else { @snapshot() }
  @mode = :shaping(tool, before)
  @follow(item)
}

// The cursor follows the edge that's moving, which keeps that on the screen.
fn Editor.follow(edit self, item: Item) {
  @select(item)
  if @mode is :shaping(:size, _) { @cursor.row = item.area().bottom - 1 }
}

fn Editor.set_shaped(edit self, take issue: Issue, item: Item) {
  @set_issue(issue)
  @follow(item)
}

// Moves the selected item by a step. It jumps over any others of its kind that are in the way.
pub fn Editor.move_selected(edit self, across: Int, down: Int) {
  require across != 0 or down != 0

  item = @selected else fail Hint.nothing_selected
  var issue = copy @issue(), area = item.area(), refusal = Refusal.off_the_page
  loop {
    area = area.shifted(across * item.step(), down) else fail refusal
    moved = reshape(edit issue, item, area) catch obstacle {
      refusal = obstacle
      continue
    }

    return @set_shaped(issue, moved)
  }
}

// Moves the selected item to the nearest page in that direction that has room for it.
pub fn Editor.carry_selected(edit self, way: Way) {
  item = @selected else fail Hint.nothing_selected
  var issue = copy @issue(), page = item.area().page + way
  while 1 <= page <= issue.page_count {
    for area in places_near(Area { ..item.area(), page }, item.step()) {
      moved = reshape(edit issue, item, area) catch _ { continue }
      return @set_shaped(issue, moved)
    }

    page += way
  }

  fail Hint.no_room
}

// Returns every place on its page that an area could be moved to, the nearest first.
fn places_near(area: Area, step: Int) -> List<Area> {
  var places = List<Area>()
  for left in 0..page_width by step {
    for top in 0..page_rows {
      places.push(area.shifted(left - area.left, top - area.top) else break)
    }
  }

  // A cell is about twice as tall as it's wide.
  places.sorted_by(place => (place.left - area.left).abs() + 2 * (place.top - area.top).abs())
}

// Moves the right or the bottom edge of the selected item by a step.
pub fn Editor.resize_selected(edit self, across: Int, down: Int) {
  item = @selected else fail Hint.nothing_selected
  area = item.area().stretched(across * item.step(), down) else {
    if across < 0 or down < 0 { fail Hint.smallest }
    fail Refusal.off_the_page
  }

  if area.width() < notice.min_width { fail Hint.smallest }

  var issue = copy @issue()
  resized = reshape(edit issue, item, area)
  if resized == item { fail Hint.smallest }
  @set_shaped(issue, resized)
}

pub fn Editor.switch_columns(edit self) {
  some(:frame(frame)) = @selected else fail Hint.no_frame_selected
  @adjust((edit issue) => issue.switch_columns(frame))
}

// Moves the selected frame's bottom edge to the least height at which its article ends there.
pub fn Editor.fit_selected(edit self) {
  some(:frame(frame)) = @selected else fail Hint.no_frame_selected
  fitted = Area { ..frame, bottom: fitting_bottom(@layout, frame) }
  if fitted == frame { return }
  @adjust((edit issue) => issue.reshape_frame(frame, fitted))
  @follow(:frame(fitted))
}

fn fitting_bottom(layout: Layout, frame: Area) -> Down {
  (index, position) = layout.issue.locate(frame)
  story = layout.issue.stories[index]
  article = story.article else fail Hint.no_article
  if article.pieces.is_empty() { fail Hint.no_words }

  notices = layout.issue.notices.map(notice => notice.area)
  heights.fitting_bottom(article.pieces, story.frames, notices, position) else {
    if layout.settings[index].last_frame() is some(last) and last < position {
      fail Hint.ends_earlier
    }

    fail Hint.too_much_text
  }
}

// Makes a change that's a part of the shaping that's under way, or else a step to undo by itself.
fn Editor.adjust<E>(edit self, apply: fn(edit Issue) fails E) {
  if @mode is not :shaping(_, _) { return @change(apply) }
  var issue = copy @issue()
  apply(edit issue)
  @set_issue(issue)
}

pub fn Editor.finish(edit self) {
  if replace(edit @mode, :browsing) is :shaping(_, before) { @remember(before) }
}

pub fn Editor.cancel(edit self) {
  if replace(edit @mode, :browsing) is :shaping(_, before) { @restore(before) }
}
