import ./helpers/building { at, notice_of }

const a = at((1, 1), (1, 10))
const b = at((2, 2), (1, 10))
const c = at((1, 1), (1, 10), page: 2)
const d = at((2, 2), (1, 10), page: 2)

fn four_frames() -> Issue {
  var issue = Issue.new(2)
  for frame in [a, b, c, d] { issue.add_frame(frame) }
  issue
}

fn Issue.put(edit self, file: Str, frame: Area) {
  @load(Article(file, "words"))
  @pour_into(file, frame)
}

// Shows each story as its file's name, a colon and its frames' letters.
fn Issue.outline(self) -> Text {
  stories = @stories.map(story => {
    letters =
      story.frame_areas().map(frame => ["a", "b", "c", "d", "?"][[a, b, c, d].find(frame) else 4])
    "{story.article?.file else ""}:{letters.join("")}"
  })

  stories.sorted().join(" ")
}

test "a frame has to be on the columns, on a page, and clear of other frames" {
  var issue = four_frames()
  expect issue.add_frame(Area { ..at((3, 3), (1, 10)), left: 55 }) fails :off_the_columns
  expect issue.add_frame(Area { ..at((3, 3), (1, 10)), right: 77 }) fails :off_the_columns
  expect issue.add_frame(at((1, 1), (1, 10), page: 3)) fails :off_the_page
  expect issue.add_frame(at((1, 1), (10, 19))) fails :frame_in_the_way
  expect issue.reshape_frame(a, Area { ..a, right: b.right }) fails :frame_in_the_way
  expect issue == four_frames()
  expect issue.add_frame(at((1, 1), (11, 20))) succeeds
  expect issue.reshape_frame(b, at((2, 2), (2, 11))) succeeds
}

test "a link puts a whole chain straight after a frame" {
  var issue = four_frames()
  issue.link(a, b)
  issue.link(c, d)
  issue.link(a, c)
  expect issue.outline() == ":acdb"
  issue.break_after(c)
  expect issue.outline() == ":ac :db"
  expect issue.break_after(c) fails :end_of_chain
}

test "a chain can't loop, fork or have two articles" {
  var issue = four_frames()
  issue.link(a, b)
  issue.put("x", a)
  issue.put("y", d)
  expect issue.link(b, a) fails :same_chain
  expect issue.link(a, a) fails :same_chain
  expect issue.link(c, b) fails :already_continues
  expect issue.link(b, d) fails :two_articles
  issue.link(c, a)
  expect issue.outline() == "x:cab y:d"
}

test "an article is in the issue once, until it's unloaded" {
  var issue = four_frames()
  issue.put("x", a)
  issue.put("x", a)
  issue.put("x", b)
  expect issue.outline() == ":a :c :d x:b"
  issue.put("y", b)
  issue.remove_frame(b)
  expect issue.outline() == ":a :c :d x: y:"
  issue.unload("x")
  expect issue.outline() == ":a :c :d y:"
}

test "a chain closes up when a frame is removed" {
  var issue = four_frames()
  issue.link(a, b)
  issue.link(b, c)
  issue.remove_frame(b)
  issue.remove_frame(d)
  expect issue.outline() == ":ac"
}

test "frames stay with their pages when a page is added or removed" {
  var issue = four_frames()
  issue.insert_page_after(1)
  expect issue.page_count == 3 and issue.frame_areas().map(frame => Int(frame.page)) == [1, 1, 3, 3]
  expect issue.remove_page(3) fails :page_in_use
  issue.remove_page(2)
  expect issue == four_frames()
}

fn Issue.frames_in_columns(self) -> List<Area> {
  @frame_areas().filter(frame => @frame_at(frame).is_in_columns)
}

test "a frame stays in columns whatever is done to it, its chain or the pages" {
  var issue = four_frames()
  expect issue.frames_in_columns() == []
  issue.switch_columns(d)
  issue.link(c, d)
  issue.link(a, c)
  issue.put("x", a)
  issue.remove_frame(c)
  issue.break_after(a)
  issue.put("x", d)
  issue.unload("x")
  issue.reshape_frame(d, c)
  issue.insert_page_after(1)
  expect issue.frames_in_columns() == [at((1, 1), (1, 10), page: 3)]
  issue.remove_page(2)
  expect issue.frames_in_columns() == [c]

  // A new frame in its place is wide.
  issue.remove_frame(c)
  issue.add_frame(c)
  expect issue.frames_in_columns() == []
}

test "an issue has from 1 to 9,999 pages" {
  var thin = Issue.new(), thick = Issue.new(max_pages)
  expect thin.remove_page(1) fails :only_page
  expect thick.insert_page_after(1) fails :too_many_pages
}

test "a notice can cover a frame, but not another notice" {
  var issue = four_frames()
  lower = at((1, 1), (10, 19))
  issue.put_notice(notice_of("Lost cat", a))
  expect issue.put_notice(notice_of("Lost cat", lower)) fails :notice_in_the_way
  expect issue.put_notice(notice_of("Lost cat", at((1, 1), (1, 10), page: 3))) fails :off_the_page
  issue.put_notice(notice_of("Lost cat", lower), replacing: a)
  expect issue.notices == [notice_of("Lost cat", lower)]
  issue.remove_notice(lower)
  expect issue == four_frames()
}

test "a notice stays with its page" {
  var issue = Issue.new(2)
  issue.put_notice(notice_of("Lost cat", c))
  expect issue.remove_page(2) fails :page_in_use
  issue.insert_page_after(1)
  expect issue.notice_at(at((1, 1), (1, 10), page: 3)).text == "Lost cat"
  issue.remove_page(1)
  expect issue.notices == [notice_of("Lost cat", c)]
}
