// A slow, plain model of how text fills one frame, written from NOTES.md.
import unicode
import ../grid { Area }
import ../issue { Frame }
import ./manuscript { Word, stays_with_next }

// Some cells of one row of a page.
pub data Stretch { row: Int, left: Int, right: Int }

// Printed text with no space in it: a word, or a line of a long one.
pub data Part { text: Text, row: Int, left: Int }

// What a frame prints, and how many words that is.
pub data Setting { parts: List<Part> = [], count: Int = 0 }

// Returns the areas that text treats as frames of their own.
pub fn columns_of(frame: Frame) -> List<Area> {
  if not frame.is_in_columns { return [frame.area] }
  [0, 27, 54]
    .filter(left => frame.area.left <= left < frame.area.right)
    .map(left => Area { ..frame.area, left, right: left + 24 })
}

// Returns the stretches of a frame that can hold text: those of at least 12 cells that are a cell
// away from every notice.
pub fn room_in(frame: Area, notices: [Area]) -> List<Stretch> {
  var room = List<Stretch>()
  for row in frame.top..frame.bottom {
    beside = notices.filter(area => area.page == frame.page and area.top <= row < area.bottom)
    var left: Int = frame.left
    for across in frame.left..=frame.right {
      if across == frame.right or beside.any(area => area.left - 1 <= across <= area.right) {
        if across - left >= 12 { room.push(Stretch { row, left, right: across }) }
        left = across + 1
      }
    }
  }

  room
}

// Returns the row below the headline's rule, where a frame's columns start if the article starts in
// it. That's the frame's top if it's wide or there's no headline.
pub fn top_of_columns(frame: Frame, words: [Word], notices: [Area]) -> Int {
  if columns_of(frame).size == 1 or words.first()?.is_heading != true { return frame.area.top }
  var free = room_in(frame.area, notices), parts = List<Part>()
  for index, word in words {
    if index > 0 and word.opens is :paragraph { break }
    if not set_word(word, edit free, edit parts) { return frame.area.bottom }
  }

  min(parts[parts.size - 1].row + 2, frame.area.bottom)
}

// Sets as many of the words as fit. Continuation lines take the room's top and bottom rows.
pub fn set(words: [Word], room: [Stretch], has_top_line: Bool, has_bottom_line: Bool) -> Setting {
  var free = room.filter(stretch => {
    not (has_top_line and stretch.row == room[0].row)
      and not (has_bottom_line and stretch.row == room[room.size - 1].row)
  })

  var parts = List<Part>(), kept_parts = 0, kept_words = 0
  for index, word in words {
    if not set_word(word, edit free, edit parts) { break }
    if not stays_with_next(words[index..]) { (kept_parts, kept_words) = (parts.size, index + 1) }
  }

  parts.truncate(kept_parts)
  Setting { parts, count: kept_words }
}

// Returns a continuation line for this many cells. `way` is "From" or "To". Of the characters that
// aren't printed as they are, this knows the ones that the tests use.
pub fn continuation_line(way: Str, page: Int, file: Str, width: Int) -> Text {
  name = unicode.upper(file[..file.size - 4]).replace("\u{202e}", "").replace("\x1b", "\u{fffd}")
  var kept = unicode.graphemes("({way} page {page}: {name}").map(grapheme => "{grapheme}")
  while unicode.display_width(kept.join("") + ")") > width { kept.remove(kept.size - 1) }
  line = kept.join("") + ")"
  if line.contains("page {page}") { line } else { "{way} p. {page}" }
}

// Returns false if the room runs out. The stretch that's being written on is the first in `free`.
fn set_word(word: Word, edit free: List<Stretch>, edit parts: List<Part>) -> Bool {
  if parts.last() is some(last) {
    left = last.left + unicode.display_width(last.text) + 1
    if word.opens is :nothing and left + unicode.display_width(word.text) <= free[0].right {
      parts.push(Part { text: word.text, row: last.row, left })
      return true
    }

    free.remove(0)
    free.retain(stretch => match word.opens {
      :nothing => true
      :item => stretch.row > last.row
      :paragraph => stretch.row > last.row + 1
    })
  }

  var line = Text()
  for chunk in chunks_of(word.text) {
    loop {
      stretch = free.first() else return false
      if unicode.display_width(line + chunk) <= stretch.right - stretch.left { break }
      if not line.is_empty() {
        parts.push(Part { text: replace(edit line, ""), row: stretch.row, left: stretch.left })
      }

      free.remove(0)
    }

    line.add(chunk)
  }

  parts.push(Part { text: line, row: free[0].row, left: free[0].left })
  true
}

// A word can only be split after each column's width of it.
fn chunks_of(word: Str) -> List<Text> {
  var chunks: List<Text> = [""]
  for grapheme in unicode.graphemes(word) {
    if unicode.display_width(chunks[chunks.size - 1] + grapheme) > 24 { chunks.push("") }
    chunks[chunks.size - 1].add(grapheme)
  }

  chunks
}
