// Checks an issue's rules as a proofreader would, from the printed pages and the articles' own
// text. It uses none of the code that splits, places or counts words. The text has to be ASCII.
import random
import ./grid { Area }
import ./issue { Issue, Story }
import ./layout { Layout }
import ./printing

type Word { text: Text, is_heading: Bool }

// What a frame shows, apart from its blank lines and rules.
type Clipping { page: Int, words: List<Text>, came_from: Int?, goes_to: Int? }

pub fn proofread(issue: Issue) {
  layout = Layout(issue)
  sheets = printing.issue_text(layout).split('\x0c').map(sheet => "{sheet}")
  var pages = sheets[..issue.page_count].map(sheet => cells_of(sheet))
  warning = sheets[issue.page_count..].join("")

  for notice in issue.notices {
    expect issue.notices.count(other => share_a_cell(other.area, notice.area)) == 1
    inside =
      cut_out(edit pages, notice.area).join("").replace("+", "").replace("-", "").replace("|", "")
    expect inside.words().list().join("") == notice.text.words().list().join("")
  }

  for frame in issue.frames() {
    expect issue.frames().count(other => share_a_cell(other, frame)) == 1
    expect [0, 27, 54].has(frame.left) and [24, 51, 78].has(frame.right)
  }

  for story in issue.stories {
    article = story.article else continue
    missing = check_story(edit pages, story, manuscript(article.text))
    expect warning.contains("\n{article.file}: ") == (missing > 0)
    expect missing == 0 or warning.contains("\n{article.file}: {missing.with_commas()} word")
  }

  // Nothing is printed outside the notices and the articles' frames.
  expect pages.all(page => page.all(row => row.is_blank()))
}

fn share_a_cell(a: Area, b: Area) -> Bool {
  a.page == b.page
    and max(a.left, b.left) < min(a.right, b.right)
    and max(a.top, b.top) < min(a.bottom, b.bottom)
}

fn cells_of(sheet: Str) -> List<Text> {
  lines = sheet.lines()
  expect lines.size == 60 and lines.all(line => line.size <= 78)
  lines[..58].map(line => line.pad_end(78))
}

// Returns the rows of an area, and blanks them on the page.
fn cut_out(edit pages: List<List<Text>>, area: Area) -> List<Text> {
  var rows = List<Text>()
  for row in area.top..area.bottom {
    edit line = pages[area.page - 1][row]
    rows.push(line[area.left..area.right])
    line = "{line[..area.left]}{" ".repeat(area.right - area.left)}{line[area.right..]}"
  }

  rows
}

fn manuscript(text: Str) -> List<Word> {
  var words = List<Word>()
  for line in text.lines() {
    is_heading = line.starts_with("# ")
    for word in line.trim_prefix("# ").words() { words.push(Word { text: word, is_heading }) }
  }

  words
}

// Returns how many of the words aren't printed.
fn check_story(edit pages: List<List<Text>>, story: Story, words: [Word]) -> Int {
  var clippings = List<Clipping>()
  for frame in story.frames {
    clipping = read_frame(frame.page, cut_out(edit pages, frame))
    if clipping.words.is_empty() {
      expect clipping.came_from is none and clipping.goes_to is none
    } else {
      clippings.push(clipping)
    }
  }

  var read = 0
  for index, clipping in clippings {
    // A long word may be split across lines, but not across frames.
    var word = Text()
    for part in clipping.words {
      word.add(part)
      expect read < words.size and words[read].text.starts_with(word)
      if word == words[read].text { (word, read) = ("", read + 1) }
    }

    expect word.is_empty()
    expect not words[read - 1].is_heading or words[read..].all(later => later.is_heading)
    expect clipping.came_from == other_page(clipping, clippings.get(index - 1))
    expect clipping.goes_to == other_page(clipping, clippings.get(index + 1))
  }

  words.size - read
}

fn other_page(clipping: Clipping, neighbor: Clipping?) -> Int? {
  page = (try neighbor).page
  if page == clipping.page { none } else { page }
}

fn read_frame(page: Int, rows: [Text]) -> Clipping {
  var lines = rows.map(row => row.replace("=", "")).filter(row => not row.is_blank())
  came_from =
    page_named(lines.first() else "", ["(Continued from page ", "(From page ", "From p. "])
  if came_from is not none { lines.remove(0) }
  goes_to = page_named(lines.last() else "", ["(Continued on page ", "(To page ", "To p. "])
  if goes_to is not none { _ = lines.pop() }
  Clipping { page, words: lines.join(" ").words().map(word => "{word}"), came_from, goes_to }
}

fn page_named(line: Str, openings: [Str]) -> Int? {
  for opening in openings {
    if line.trim().strip_prefix(opening) is some(rest) { return rest.trim_suffix(")").to_int() }
  }

  none
}

// Makes up an article in which no two words are alike. Some are headings, and some are too long for
// a column.
pub fn made_up_article(edit rng: random.Rng, word_count: Int) -> Text {
  var text = Text()
  for number in 0..word_count {
    text.add(match rng.below(24) {
      0 => "\n\n"
      1 | 2 => "\n# "
      3..=8 => "\n"
      else => " "
    })

    padding = if rng.below(20) == 0 { rng.below(70) } else { rng.below(7) }
    text.add("w{number}{"x".repeat(padding)}")
  }

  text
}
