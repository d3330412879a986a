// Turns text into the pieces that are set on a page. A piece is a word, or a part of a word that's
// too long for a line.
import unicode
import ./characters { push_printable, visible }

// What comes between a piece and the one before it.
pub table Gap | spaces: Int | rows: Int {
  // The piece is a later part of a long word.
  joined      | 0           | 0
  space       | 1           | 0
  line        | 1           | 1
  paragraph   | 1           | 2
}

pub data Piece {
  text: Text,
  width: Size,
  gap: Gap,
  // The width from the start of this piece to the end of its word.
  word_width: Size,
  ends_word: Bool,
  is_heading: Bool,
  // Its word could start a heading's text.
  is_text: Bool,
  // The piece only leads in to text that follows it. It's an item's bullet or number, or it comes
  // between a heading and the start of that heading's text.
  is_lead_in: Bool,
}

type Word { text: Text, starts_line: Bool }

// The words that share a paragraph, a heading or an item of a list. If it `is_numbered`, the first
// is the item's number.
type Block { gap: Gap, is_heading: Bool, is_numbered: Bool = false, words: List<Word> }

// Returns the pieces of an article, of which none is wider than `max_width`.
pub fn of_article(text: Str, max_width: Size) -> List<Piece> {
  var blocks = read_blocks(text)

  // A heading with nothing below it would be alone at the bottom of any frame, so it's plain text.
  for edit block in reverse blocks {
    if not block.is_heading { break }
    block.is_heading = false
  }

  var pieces = blocks.flat_map(block => block.pieces(max_width))
  mark_lead_ins(edit pieces)
  pieces
}

// A heading would look just as alone with only a row of dashes or an item's number below it.
fn mark_lead_ins(edit pieces: List<Piece>) {
  last_text = pieces.find_last_where(piece => piece.is_text) else return
  var is_after_heading = false
  for edit piece in pieces[..last_text] {
    if piece.is_heading {
      is_after_heading = true
    } else if is_after_heading and not piece.is_text {
      piece.is_lead_in = true
    } else {
      is_after_heading = false
    }
  }
}

// Whether the word has a letter or a digit, unless it starts its line as an item's number would.
fn Word.is_text(self) -> Bool {
  if @starts_line and digits_of_number(@text) is not none { return false }
  @text.chars.any(
    char => (unicode.is_letter(char) or unicode.is_digit(char))
      and not unicode.is_default_ignorable(char)
  )
}

// Returns the pieces of a notice, which has no headings, and keeps its lines as they were typed.
pub fn of_notice(text: Str, max_width: Size) -> List<Piece> {
  var pieces = List<Piece>(), gap = Gap.line
  for line in text.lines() {
    block = Block { gap, is_heading: false, words: words_of(line) }
    pieces.append(block.pieces(max_width))
    gap = if block.words.is_empty() { :paragraph } else { :line }
  }

  pieces
}

fn read_blocks(text: Str) -> List<Block> {
  var blocks = List<Block>(), is_in_paragraph = false, has_numbered_item = false
  for line in text.replace("\r\n", "\n").replace("\r", "\n").lines() {
    words = words_of(line)
    number = leading_number(words)
    if words.is_empty() {
      is_in_paragraph = false
    } else if words.size > 1 and marks_heading(words[0].text) and visible(line).starts_with("#") {
      blocks.push(Block { gap: :paragraph, is_heading: true, words: copy words[1..] })
      is_in_paragraph = false
    } else if not is_in_paragraph {
      has_numbered_item = number is not none
      blocks.push(Block {
        gap: :paragraph,
        is_heading: false,
        is_numbered: has_numbered_item,
        words,
      })

      is_in_paragraph = true
    } else if number == 1 or (number is not none and has_numbered_item) {
      // Any other number may just be where a sentence was wrapped.
      blocks.push(Block { gap: :line, is_heading: false, is_numbered: true, words })
      has_numbered_item = true
    } else if marks_item(words[0].text) {
      blocks.push(Block { gap: :line, is_heading: false, words })
    } else {
      blocks[blocks.size - 1].words.append(words)
    }
  }

  blocks
}

fn marks_heading(word: Str) -> Bool { visible(word).trim_chars("#").is_empty() }

fn marks_item(word: Str) -> Bool { visible(word) is "-" | "*" | "•" }

// Returns the number that a line starts with, as in "1. Mix" or "12) Eat", if a word follows it.
fn leading_number(words: [Word]) -> Int? {
  if words.size < 2 { return none }
  (try digits_of_number(words[0].text)).parse_digits(10)
}

// Returns the digits of a word that's one to three of them, in any script, and then "." or ")".
fn digits_of_number(word: Str) -> Text? {
  seen = visible(word)
  digits = try (seen.strip_suffix(".") else seen.strip_suffix(")"))
  chars = digits.char_list()
  if 1 <= chars.size <= 3 and chars.all(unicode.is_digit) { digits } else { none }
}

fn words_of(line: Str) -> List<Word> {
  var printable = Text()
  for char in line.chars {
    if char.is_space() { printable.push_char(char) } else { push_printable(edit printable, char) }
  }

  // Pasted text often has a line with only a zero-width space. If that were a word, it could be all
  // that follows a heading.
  texts = unicode.words(printable).filter(word => not visible(word).is_empty())
  List.filled_by(texts.size, index => Word { text: texts[index], starts_line: index == 0 })
}

fn Block.pieces(self, max_width: Size) -> List<Piece> {
  var pieces = List<Piece>()
  for word in @words {
    is_lead_in = pieces.is_empty() and @words.size > 1 and (@is_numbered or marks_item(word.text))
    is_text = word.is_text()
    parts = split_word(word.text, max_width)
    var word_width = parts.sum(part => unicode.display_width(part))
    for index, text in parts {
      width = unicode.display_width(text)
      gap: Gap = if index > 0 { :joined } else if pieces.is_empty() { @gap } else { :space }
      ends_word = index == parts.size - 1
      pieces.push(Piece {
        text,
        width,
        gap,
        word_width,
        ends_word,
        is_heading: @is_heading,
        is_text,
        is_lead_in,
      })

      word_width -= width
    }
  }

  pieces
}

// Splits a word between the characters that a person sees, or inside one that's wider than a line.
fn split_word(word: Str, max_width: Size) -> List<Text> {
  if unicode.display_width(word) <= max_width { return [word] }

  var parts = List<Text>(), part = Text()
  for grapheme in unicode.graphemes(word) {
    units: List<Text> = if unicode.display_width(grapheme) <= max_width {
      [grapheme]
    } else {
      grapheme.char_list().map(char => "{char}")
    }

    for unit in units {
      if unicode.display_width(part + unit) > max_width { parts.push(replace(edit part, "")) }
      part.add(unit)
    }
  }

  parts + [part]
}
