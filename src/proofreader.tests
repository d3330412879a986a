// Checks an issue's rules as a proofreader would, from the printed pages and the articles' own
// text. It uses none of the code that splits, places or counts words.
import unicode
import ./grid { Area }
import ./issue { Article, Issue }
import ./layout { Layout }
import ./manuscript { Word }
import ./notice { Notice }
import ./printing

// What each cell of a row shows. The second cell of a wide character is empty.
pub type Cells = List<Text>

// Some cells of one row of a page.
data Stretch { row: Int, left: Int, right: Int }

// Printed text with no space in it: a word, or a line of a long one.
data Part { text: Text, row: Int, left: Int }

// What a frame shows. `rules` are the stretches that are filled with "=".
type Clipping { page: Int, parts: List<Part>, rules: List<Stretch>, came_from: Int?, goes_to: Int? }

// The pages that an article's frames print it on, in order, and how many words they leave out.
pub data Finding { file: Text, pages: List<Int>, missing: Int }

// Returns a finding for each article.
pub fn proofread(issue: Issue) -> List<Finding> {
  sheets = printing.issue_text(Layout(issue)).split('\x0c').map(sheet => "{sheet}")
  var pages = sheets[..issue.page_count].map(sheet => rows_of(sheet))

  for notice in issue.notices {
    expect issue.notices.count(other => share_a_cell(other.area, notice.area)) == 1
    check_notice(cut_out(edit pages, notice.area), notice)
  }

  for frame in issue.frames() {
    expect issue.frames().count(other => share_a_cell(other, frame)) == 1
    expect [0, 27, 54].has(frame.left) and [24, 51, 78].has(frame.right)
  }

  var findings = List<Finding>()
  for story in issue.stories {
    findings.push(check_story(edit pages, story.article else continue, story.frames, issue))
  }

  warnings = findings
    .filter(found => found.missing > 0)
    .map(found => "{found.file}: {found.missing.with_noun("word", "words")} left out\n")
  warning = "OVERFLOW: this issue isn't complete.\n\n{warnings.join("")}"
  expect sheets[issue.page_count..] == if warnings.is_empty() { [] } else { [warning] }

  // Nothing is printed outside the notices and the articles' frames.
  expect pages.all(page => page.all(row => row.all(cell => cell == " ")))
  findings
}

fn share_a_cell(a: Area, b: Area) -> Bool {
  a.page == b.page
    and max(a.left, b.left) < min(a.right, b.right)
    and max(a.top, b.top) < min(a.bottom, b.bottom)
}

pub fn cells_of(line: Str, width: Size) -> Cells {
  var cells = Cells()
  for grapheme in unicode.graphemes(line) {
    cells.push(grapheme)
    if grapheme.size > 1 and unicode.display_width(grapheme) == 2 { cells.push("") }
  }

  expect cells.size <= width
  cells.grow_to(width, " ")
  cells
}

fn rows_of(sheet: Str) -> List<Cells> {
  rows = sheet.lines().map(line => cells_of(line, 78))
  expect rows.size == 60
  copy rows[..58]
}

// Returns the rows of an area, and blanks them on the page.
fn cut_out(edit pages: List<List<Cells>>, area: Area) -> List<Cells> {
  var rows = List<Cells>()
  for row in area.top..area.bottom {
    edit cells = pages[area.page - 1][row]
    rows.push(copy cells[area.left..area.right])
    for across in area.left..area.right { cells[across] = " " }
  }

  rows
}

fn check_notice(rows: [Cells], notice: Notice) {
  edge = "+{"-".repeat(notice.area.right - notice.area.left - 2)}+"
  expect rows[0].join("") == edge and rows[rows.size - 1].join("") == edge

  var inside = Text()
  for row in rows[1..rows.size - 1] {
    expect row[0] == "|" and row[row.size - 1] == "|"
    inside.add(row[1..row.size - 1].join("").replace(" ", ""))
  }

  expect inside == manuscript.words_of(notice.text.trim_prefix("\u{feff}")).join("")
}

// Returns the stretches of a frame that can hold text: those of at least 12 cells that are a cell
// away from every notice.
fn room_in(frame: Area, issue: Issue) -> List<Stretch> {
  var room = List<Stretch>()
  for row in frame.top..frame.bottom {
    beside = issue.notices
      .map(notice => notice.area)
      .filter(area => area.page == frame.page and area.top <= row < area.bottom)
    var left: Int = frame.left
    for across in frame.left..=frame.right {
      if across == frame.right or beside.any(area => area.left - 1 <= across <= area.right) {
        if across - left >= 12 { room.push(Stretch { row, left, right: across }) }
        left = across + 1
      }
    }
  }

  room
}

fn check_story(
  edit pages: List<List<Cells>>,
  article: Article,
  frames: [Area],
  issue: Issue,
) -> Finding {
  words = manuscript.words_of_article(article.text)
  var clippings = List<Clipping>(), read = 0
  for frame in frames {
    clipping = read_frame(frame, cut_out(edit pages, frame))
    if clipping.parts.is_empty() {
      expect clipping.came_from is none and clipping.goes_to is none and clipping.rules.is_empty()
    } else {
      read += check_words(clipping, words[read..], room_in(frame, issue))
      clippings.push(clipping)
    }
  }

  for index, clipping in clippings {
    expect clipping.came_from == other_page(clipping, clippings.get(index - 1))
    expect clipping.goes_to == other_page(clipping, clippings.get(index + 1))
  }

  var printed_on = clippings.map(clipping => clipping.page)
  printed_on.dedup()
  Finding { file: article.file, pages: printed_on, missing: words.size - read }
}

// Checks that the frame shows the first of these words, and returns how many.
fn check_words(clipping: Clipping, words: [Word], room: [Stretch]) -> Int {
  var read = 0, word = Text(), ruled_rows = List<Int>()
  for part in clipping.parts {
    word.add(part.text)
    expect read < words.size and words[read].text.starts_with(word)
    if word != words[read].text { continue }
    if words[read].is_heading and words[read + 1].opens is :paragraph {
      ruled_rows.push(part.row + 1)
    }

    (word, read) = ("", read + 1)
  }

  // A long word may be split across lines, but not across frames.
  expect word.is_empty()
  expect not words[read - 1].is_heading
  expect clipping.rules == room.filter(stretch => ruled_rows.has(stretch.row))
  read
}

fn other_page(clipping: Clipping, neighbor: Clipping?) -> Int? {
  page = (try neighbor).page
  if page == clipping.page { none } else { page }
}

fn read_frame(frame: Area, rows: [Cells]) -> Clipping {
  var parts = List<Part>(), rules = List<Stretch>()
  for down, cells in rows {
    var left: Int = frame.left
    for run in cells.split_where(cell => cell == " ") {
      (text, row) = (run.join(""), frame.top + down)
      if text.starts_with("=") {
        expect text == "=".repeat(run.size)
        rules.push(Stretch { row, left, right: left + run.size })
      } else if not text.is_empty() {
        parts.push(Part { text, row, left })
      }

      left += run.size + 1
    }
  }

  (top, bottom) = (parts.first()?.row, parts.last()?.row)
  came_from = take_line(edit parts, top, ["(Continued from page ", "(From page ", "From p. "])
  goes_to = take_line(edit parts, bottom, ["(Continued on page ", "(To page ", "To p. "])
  Clipping { page: frame.page, parts, rules, came_from, goes_to }
}

// If a row is a continuation line, this takes it out and returns the page that it names.
fn take_line(edit parts: List<Part>, row: Int?, openings: [Str]) -> Int? {
  line = parts.filter(part => part.row == row).map(part => part.text).join(" ")
  opening = try openings.first_where(wording => line.starts_with(wording))
  page = try line[opening.size..].trim_suffix(")").to_int()
  parts.retain(part => part.row != row)
  page
}
