// Checks an issue's rules as a proofreader would, from the printed pages and the articles' own
// text. It uses none of the code that splits, places or counts words.
import unicode
import ../grid { Area }
import ../issue { Article, Frame, Issue }
import ../layout { Layout }
import ../notice { Notice }
import ../printing
import ./manuscript { Word }
import ./typesetter { Part, Setting, Stretch }

// What each cell of a row shows. The second cell of a wide character is empty.
pub type Cells = List<Text>

// What a frame shows. `rules` are the stretches that are filled with "=", and `lines` are its
// continuation lines.
type Clipping {
  page: Int,
  parts: List<Part>,
  rules: List<Stretch>,
  lines: List<Part>,
  came_from: Int?,
  goes_to: Int?,
}

// The pages that an article's frames print it on, in order, and how many words they leave out. If
// that's none, `ends_in` is as much of the last one's frame as was set.
pub data Finding { file: Text, pages: List<Int>, missing: Int, ends_in: Area? }

// Returns a finding for each article.
pub fn proofread(issue: Issue) -> List<Finding> {
  layout = Layout(issue)
  sheets = printing.issue_text(layout).split('\x0c').map(sheet => "{sheet}")
  var pages = List.filled_by(issue.page_count, index => rows_of(sheets[index], index + 1))

  for notice in issue.notices {
    expect issue.notices.count(other => share_a_cell(other.area, notice.area)) == 1
    check_notice(cut_out(edit pages, notice.area), notice)
  }

  for frame in issue.frame_areas() {
    expect issue.frame_areas().count(other => share_a_cell(other, frame)) == 1
    expect [0, 27, 54].has(frame.left) and [24, 51, 78].has(frame.right)
  }

  notices = issue.notices.map(notice => notice.area)
  var findings = List<Finding>()
  for index, story in issue.stories {
    // The layout says how tall it has set each frame. The tests of leveling check that it's the
    // least.
    set_as = layout.settings[index].frames
    found = check_story(edit pages, story.article else continue, set_as, notices)
    for position, frame in story.frames {
      if set_as[position] == frame { continue }
      expect frame.is_in_columns and found.ends_in == set_as[position].area
      bottom = min(set_as[position].area.bottom, frame.area.bottom)
      expect set_as[position] == Frame { ..frame, area: Area { ..frame.area, bottom } }
    }

    findings.push(found)
  }

  warnings = findings
    .filter(found => found.missing > 0)
    .map(found => "{found.file}: {found.missing.with_noun("word", "words")} left out\n")
    .map(line => line.replace("\x1b", "\u{fffd}").replace("\u{202e}", "\u{fffd}"))
  warning = "OVERFLOW: this issue isn't complete.\n\n{warnings.join("")}"
  expect sheets[issue.page_count..] == if warnings.is_empty() { [] } else { [warning] }

  // Nothing is printed outside the notices and the articles' frames.
  expect pages.all(page => page.all(row => row.all(cell => cell == " ")))
  findings
}

fn share_a_cell(a: Area, b: Area) -> Bool {
  a.page == b.page
    and max(a.left, b.left) < min(a.right, b.right)
    and max(a.top, b.top) < min(a.bottom, b.bottom)
}

pub fn cells_of(line: Str, width: Size) -> Cells {
  var cells = Cells()
  for grapheme in unicode.graphemes(line) {
    cells.push(grapheme)
    if grapheme.size > 1 and unicode.display_width(grapheme) == 2 { cells.push("") }
  }

  expect cells.size <= width
  cells.grow_to(width, " ")
  cells
}

// A continuation line is only right if the page that it names has that number at its foot.
fn rows_of(sheet: Str, page: Int) -> List<Cells> {
  rows = sheet.lines().map(line => cells_of(line, 78))
  expect rows.size == 60 and (rows[58] + rows[59]).join("").trim() == "- {page} -"
  copy rows[..58]
}

// Returns the rows of an area, and blanks them on the page.
fn cut_out(edit pages: List<List<Cells>>, area: Area) -> List<Cells> {
  var rows = List<Cells>()
  for row in area.top..area.bottom {
    edit cells = pages[area.page - 1][row]
    rows.push(copy cells[area.left..area.right])
    for across in area.left..area.right { cells[across] = " " }
  }

  rows
}

fn check_notice(rows: [Cells], notice: Notice) {
  edge = "+{"-".repeat(notice.area.right - notice.area.left - 2)}+"
  expect rows[0].join("") == edge and rows[rows.size - 1].join("") == edge

  var inside = Text()
  for row in rows[1..rows.size - 1] {
    expect row[0] == "|" and row[row.size - 1] == "|"
    inside.add(row[1..row.size - 1].join("").replace(" ", ""))
  }

  expect inside == manuscript.words_of(notice.text.trim_prefix("\u{feff}")).join("")
}

// A wide frame or a column, what it shows, and how many words those before it show.
type Link {
  frame: Area,
  plain_room: List<Stretch>,
  // Its room if it opens the article, or else if the article starts in an earlier column of its
  // frame.
  opening_room: List<Stretch>,
  lowered_room: List<Stretch>,
  // The frame that the article starts in, if that's before this link.
  starts_in: Area?,
  shows: Clipping,
  first: Size,
}

fn Link.room(self) -> [Stretch] {
  start = @starts_in else return @opening_room
  if start == @frame { @lowered_room } else { @plain_room }
}

// Returns what each column shows. The rows above `top` are read right across the frame, and go with
// the first column that has text.
fn read_columns(edit pages: List<List<Cells>>, frame: Frame, top: Int) -> List<Clipping> {
  columns = typesetter.columns_of(frame)
  if not frame.area.top < top < frame.area.bottom {
    return columns.map(column => read_frame(edit pages, column))
  }

  headline = read_frame(edit pages, Area { ..frame.area, bottom: top })
  var shown = columns.map(column => read_frame(edit pages, Area { ..column, top }))
  expect headline.came_from is none and headline.goes_to is none
  if edit shown.first_where(column => not column.parts.is_empty()) is some(opening) {
    opening.parts = headline.parts + opening.parts
    opening.rules = headline.rules + opening.rules
  } else {
    // No headline is without text below it in its frame.
    expect headline.parts.is_empty() and headline.rules.is_empty()
  }

  shown
}

fn check_story(
  edit pages: List<List<Cells>>,
  article: Article,
  frames: [Frame],
  notices: [Area],
) -> Finding {
  words = manuscript.words_of_article(article.text)
  var chain = List<Link>(), read = 0
  for frame in frames {
    top = typesetter.top_of_columns(frame, words, notices)
    above = typesetter.room_in(frame.area, notices).filter(stretch => stretch.row < top)
    for column, shows in read_columns(edit pages, frame, if read == 0 { top } else { 0 }) {
      plain_room = typesetter.room_in(typesetter.columns_of(frame)[column], notices)
      lowered_room = plain_room.filter(stretch => stretch.row >= top)
      link = Link {
        frame: frame.area,
        plain_room,
        opening_room: above + lowered_room,
        lowered_room,
        starts_in: chain.first_where(Link.has_text)?.frame,
        shows,
        first: read,
      }

      if link.has_text() {
        read += check_words(shows, words[read..], link.room())
        check_is_full(link, words)
        check_lines(shows, article.file, link.room())
      } else {
        expect shows.came_from is none and shows.goes_to is none and shows.rules.is_empty()
      }

      chain.push(link)
    }
  }

  for position, link in chain {
    if link.has_text() {
      expect link.shows.came_from == other_page(link, chain[..position].last_where(Link.has_text))
      expect link.shows.goes_to
        == other_page(link, chain[position + 1..].first_where(Link.has_text))
    } else {
      check_had_no_room(chain, position, words)
    }
  }

  var printed_on = chain.filter(Link.has_text).map(link => link.shows.page)
  printed_on.dedup()
  ends_in = if read == words.size { chain.last_where(Link.has_text)?.frame } else { none }
  Finding { file: article.file, pages: printed_on, missing: words.size - read, ends_in }
}

fn Link.has_text(self) -> Bool { not @shows.parts.is_empty() }

// Checks that the frame shows the first of these words, and returns how many.
fn check_words(clipping: Clipping, words: [Word], room: [Stretch]) -> Int {
  var read = 0, word = Text(), ruled_rows = List<Int>()
  for part in clipping.parts {
    word.add(part.text)
    expect read < words.size and words[read].text.starts_with(word)
    if word != words[read].text { continue }
    if words[read].is_heading and words[read + 1].opens is :paragraph {
      ruled_rows.push(part.row + 1)
    }

    (word, read) = ("", read + 1)
  }

  // A long word may be split across lines, but not across frames.
  expect word.is_empty()

  // Whatever the rule says, there's something to read below the frame's last heading.
  if words[..read].find_last_where(shown => shown.is_heading) is some(heading) {
    expect words[heading + 1..read].any(
      shown => shown.text.bytes.any(
        byte => byte.is_letter() or (byte.is_digit() and not shown.is_line_number)
      )
    )
  }

  expect not manuscript.stays_with_next(words[read - 1..])
  expect clipping.rules == room.filter(stretch => ruled_rows.has(stretch.row))
  read
}

// Checks how each continuation line reads, and that it's in its corner of the room.
fn check_lines(clipping: Clipping, file: Str, room: [Stretch]) {
  var lines = List<Part>()
  if clipping.came_from is some(page) {
    Stretch { row, left, right } = room[0]
    text = typesetter.continuation_line("From", page, file, right - left)
    lines.push(Part { text, row, left })
  }

  if clipping.goes_to is some(page) {
    Stretch { row, left, right } = room[room.size - 1]
    text = typesetter.continuation_line("To", page, file, right - left)
    lines.push(Part { text, row, left: right - unicode.display_width(text) })
  }

  expect clipping.lines == lines
}

fn other_page(link: Link, neighbor: Link?) -> Int? {
  page = (try neighbor).shows.page
  if page == link.shows.page { none } else { page }
}

// What the frame would print, with a "To page" line or without one.
fn Link.setting(self, words: [Word], goes_on: Bool) -> Setting {
  typesetter.set(words[@first..], @room(), @shows.came_from is not none, goes_on)
}

// Whether the frame could hold the end of the article, or some text and a "To page" line.
fn Link.leads_on(self, words: [Word]) -> Bool {
  @first + @setting(words, false).count == words.size or @setting(words, true).count > 0
}

// The frame as it would start if the text came to it straight from `before`.
fn Link.following(self, before: Link?, words: [Word]) -> Link {
  came_from = other_page(self, before)
  first = before.map(link => link.first + link.setting(words, came_from is not none).count) else 0
  starts_in = before.map(link => link.starts_in else link.frame)
  Link { ..self, starts_in, shows: Clipping { ..@shows, came_from }, first }
}

fn check_is_full(link: Link, words: [Word]) {
  goes_on = link.shows.goes_to is not none
  expect link.shows.parts == link.setting(words, goes_on).parts

  // No article continues just because the line that says so took the room for its end.
  expect not goes_on or link.first + link.setting(words, false).count < words.size
}

// Holds an empty frame to NOTES.md's rule on when a frame stays empty.
fn check_had_no_room(chain: [Link], position: Size, words: [Word]) {
  empty = chain[position]
  before = chain[..position].last_where(Link.has_text)
  if before is some(link) {
    if link.first + link.setting(words, false).count == words.size { return }
    if link.shows.page != empty.shows.page and not link.leads_on(words) {
      // That frame can't point here, so it would have given way if this one could lead on.
      source =
        chain[..position].last_where(earlier => earlier.has_text() and earlier.leads_on(words))
      expect not empty.following(source, words).leads_on(words)
      return
    }
  }

  tried = empty.following(before, words)
  if tried.setting(words, false).count == 0 { return }

  // It has room for text. So it has to lack room for a "To page" line, and to need one.
  after = chain[position..].find_where(Link.has_text).map(offset => position + offset)
  expect not tried.leads_on(words) and after is not none
  next = after else return
  if chain[next].shows.page != empty.shows.page { return }

  // The text goes on within its page, so filling the empty frames there has to leave it stuck.
  var last = copy before
  for link in chain[(chain[..position].find_last_where(Link.has_text) else -1) + 1..next] {
    filled = link.following(last, words)
    if link.shows.page == empty.shows.page and filled.setting(words, false).count > 0 {
      last = filled
    }
  }

  expect not chain[next].following(last, words).leads_on(words)
}

fn read_frame(edit pages: List<List<Cells>>, frame: Area) -> Clipping {
  var parts = List<Part>(), rules = List<Stretch>()
  for down, cells in cut_out(edit pages, frame) {
    var left: Int = frame.left
    for run in cells.split_where(cell => cell == " ") {
      (text, row) = (run.join(""), frame.top + down)
      if text.starts_with("=") {
        expect text == "=".repeat(run.size)
        rules.push(Stretch { row, left, right: left + run.size })
      } else if not text.is_empty() {
        parts.push(Part { text, row, left })
      }

      left += run.size + 1
    }
  }

  (top, bottom) = (parts.first()?.row, parts.last()?.row)
  var lines = List<Part>()
  came_from = take_line(edit parts, edit lines, top, ["(From page ", "From p. "])
  goes_to = take_line(edit parts, edit lines, bottom, ["(To page ", "To p. "])
  Clipping { page: frame.page, parts, rules, lines, came_from, goes_to }
}

// If a row is a continuation line, this moves it to `lines` and returns the page that it names.
fn take_line(edit parts: List<Part>, edit lines: List<Part>, row: Int?, openings: [Str]) -> Int? {
  on_row = parts.filter(part => part.row == row)
  line = on_row.map(part => part.text).join(" ")
  opening = try openings.first_where(wording => line.starts_with(wording))
  page = try line[opening.size..].cut(':').0.trim_suffix(")").to_int()
  parts.retain(part => part.row != row)
  lines.push(Part { ..on_row[0], text: line })
  page
}
