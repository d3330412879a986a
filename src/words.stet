// Turns text into the pieces that are set on a page. A piece is a word, or a part of a word that's
// too long for a line.
part markup

import unicode
import ./characters { push_printable, visible }

// What comes between a piece and the one before it.
pub table Gap | spaces: Int | rows: Int {
  // The piece is a later part of a long word.
  joined      | 0           | 0
  space       | 1           | 0
  line        | 1           | 1
  paragraph   | 1           | 2
}

pub data Piece {
  text: Text,
  width: Size,
  gap: Gap,
  // The width from the start of this piece to the end of its word.
  word_width: Size,
  ends_word: Bool,
  is_heading: Bool,
  // The piece only leads in to text that follows it. It's an item's bullet or number, or it comes
  // between a heading and the start of that heading's text.
  is_lead_in: Bool,
}

type Word {
  text: Text,
  // It's the first word of its line in the file.
  starts_line: Bool,
  gap: Gap = :space,
  is_heading: Bool = false,
  // It's the bullet or the number of an item.
  is_marker: Bool = false,
  is_lead_in: Bool = false,
}

// Returns the pieces of an article, of which none is wider than `max_width`.
pub fn of_article(text: Str, max_width: Size) -> List<Piece> {
  var words = read_markup(text)
  make_last_headings_plain(edit words)
  mark_lead_ins(edit words)
  pieces_of(words, max_width)
}

// Returns the pieces of a notice, which has no headings or items, and keeps its lines as they were
// typed.
pub fn of_notice(text: Str, max_width: Size) -> List<Piece> {
  var words = List<Word>(), gap = Gap.line
  for line in text.lines() {
    var written = words_of(line)
    if edit written.first() is some(first) { first.gap = gap }
    gap = if written.is_empty() { :paragraph } else { :line }
    words.append(written)
  }

  pieces_of(words, max_width)
}

fn words_of(line: Str) -> List<Word> {
  var printable = Text()
  for char in line.chars {
    if char.is_space() { printable.push_char(char) } else { push_printable(edit printable, char) }
  }

  // Pasted text often has a line with only a zero-width space. If that were a word, it could be all
  // that follows a heading.
  texts = unicode.words(printable).filter(word => not visible(word).is_empty())
  List.filled_by(texts.size, index => Word { text: texts[index], starts_line: index == 0 })
}

fn pieces_of(words: [Word], max_width: Size) -> List<Piece> {
  var pieces = List<Piece>()
  for word in words {
    parts = split_word(word.text, max_width)
    var word_width = parts.sum(part => unicode.display_width(part))
    for index, text in parts {
      width = unicode.display_width(text)
      pieces.push(Piece {
        text,
        width,
        gap: if index == 0 { word.gap } else { :joined },
        word_width,
        ends_word: index == parts.size - 1,
        is_heading: word.is_heading,
        is_lead_in: word.is_lead_in,
      })

      word_width -= width
    }
  }

  pieces
}

// Splits a word between the characters that a person sees, or inside one that's wider than a line.
fn split_word(word: Str, max_width: Size) -> List<Text> {
  if unicode.display_width(word) <= max_width { return [word] }

  var parts = List<Text>(), part = Text()
  for grapheme in unicode.graphemes(word) {
    units: List<Text> = if unicode.display_width(grapheme) <= max_width {
      [grapheme]
    } else {
      grapheme.char_list().map(char => "{char}")
    }

    for unit in units {
      if unicode.display_width(part + unit) > max_width { parts.push(replace(edit part, "")) }
      part.add(unit)
    }
  }

  parts + [part]
}
