import random
import ./helpers/manuscript

// Shows the pieces with their gaps. A heading's pieces are in brackets.
fn outline(text: Str, max_width: Size = 24) -> Text {
  var shown = Text()
  for index, piece in of_article(text, max_width) {
    gap = match piece.gap {
      :joined => "+"
      :space => " "
      :line => " / "
      :paragraph => " // "
    }

    if index > 0 { shown.add(gap) }
    shown.add(if piece.is_heading { "[{piece.text}]" } else { piece.text })
  }

  shown
}

test "blank lines separate paragraphs, with any line ending" {
  ending = each("\n", "\r\n", "\r")
  expect outline("one  two\nthree\n \t\n\nfour\n".replace("\n", ending)) == "one two three // four"
  expect outline("") == "" and outline(" \n\n") == ""
}

test "a heading is a line that starts with hashes and a space" {
  expect outline("# Big news\nIt rained.\n## More\n\nAgain.")
    == "[Big] [news] // It rained. // [More] // Again."
  expect outline("#1 fan\n#\nat flat\n # 4") == "#1 fan # at flat # 4"
}

test "headings with nothing below them are plain text" {
  expect outline("# Top\ntext\n# The\n# End\n\n") == "[Top] // text // The // End"
}

fn lead_ins_of(text: Str) -> Text {
  of_article(text, 24).filter(piece => piece.is_lead_in).map(piece => piece.text).join(" ")
}

test "a heading's text starts at a word or a number, but not at an item's number" {
  (text, lead_ins) = each(
    ("# H\n* * *\n\n1. go - now", "* * * 1."),
    ("# H\n---\n## Sub\n2) 日本", "--- 2)"),
    ("# Winners\n17 204 311 - well done", ""),
    ("No heading\n\n1.\ngo", ""),
    ("# Nothing else follows\n---", ""),
  )
  expect lead_ins_of(text) == lead_ins
}

// For each word, whether it has to stay in the frame of the next.
fn ties(text: Str) -> List<Bool> {
  endings = of_article(text, 24).filter(piece => piece.ends_word)
  endings.map(piece => piece.is_heading or piece.is_lead_in)
}

test "a heading's text starts where the model's does, among numbers and ornaments" (seed: u64) {
  gaps = [" ", " ", "\n", "\n", "\n ", "\n\n", "\n# "]
  long = "-".repeat(24)
  choices: List<Text> = [
    "-",
    "---",
    ".",
    "1.",
    "12)",
    "999.",
    "0001.",
    "1.)",
    "(1)",
    "7",
    "a",
    "{long}1.",
    "1.{long}",
  ]
  var rng = random.new(seed), text = "# Heading"
  for _ in 0..rng.below(12) {
    text.add("{gaps[rng.below(gaps.size)]}{choices[rng.below(choices.size)]}")
  }

  read = manuscript.words_of_article(text)
  expect ties(text) == List.filled_by(read.size, at => manuscript.stays_with_next(read[at..]))
}

test "a full stop or a bracket after a number only matters if that could be an item's" {
  before = each("", " ", "\u{200b} ", "---\n", "- ", "--- ", "1. ", "# ", "$", "(", "555-")
  digits = each("1", "٢", "12", "104", "1040")
  closed = ties("# Heading\n{before}{digits}{each(".", ")")}\n\nText")
  could_be_item = digits != "1040" and before is "" | " " | "\u{200b} " | "---\n"
  expect closed == ties("# Heading\n{before}{if could_be_item { "---" } else { digits }}\n\nText")
}

test "each item of a list starts a line" {
  expect outline("Bring:\n- gloves and\n  a hat\n* tea") == "Bring: / - gloves and a hat / * tea"
}

test "a numbered line is an item if it opens a paragraph, is number 1 or follows a numbered item" {
  (text, shown, numbers) = each(
    ("No heading\n\n1. go", "No heading // 1. go", "1."),
    ("7) a\nb\n- c\n  3. d", "7) a b / - c / 3. d", "7) - 3."),
    ("a\n2. b\n001. c\n999) d", "a 2. b / 001. c / 999) d", "001. 999)"),
    ("- a\n2. b", "- a 2. b", "-"),
    ("1. a\n\nb\n2. c", "1. a // b 2. c", "1."),
    ("1. a\n# H\nb\n2. c", "1. a // [H] // b 2. c", "1."),
    ("# 1. H\n2. a\n3. b", "[1.] [H] // 2. a / 3. b", "2. 3."),
    ("1.\na\n2. b\n1. \u{200b}", "1. a 2. b 1.", ""),
    ("1. a\n2027. b\n+2. c\n. d\n2.e f\n2 g\n٢. h", "1. a 2027. b +2. c . d 2.e f 2 g ٢. h", "1."),
  )
  expect outline(text) == shown
  expect lead_ins_of(text) == numbers
}

test "a bullet leads in to any word that runs on from it, but a number only to one on its line" {
  (text, lead_ins) = each(
    ("-\ngo", "-"),
    ("-\n- go\n-\n\ngo", "-"),
    ("1.\ngo", ""),
    ("a\n# - End", "-"),
    ("a\n# 1. End", ""),
  )
  expect lead_ins_of(text) == lead_ins
}

test "a notice has no numbered items" {
  expect not of_notice("Steps:\n1. Mix\n2) Bake", 8).any(piece => piece.is_lead_in)
}

test "a long word is split, and counts once" {
  expect outline("see abcdefghij now", 4) == "see abcd+efgh+ij now"
  expect of_article("abcdefghij", 4).map(piece => (piece.word_width, piece.ends_word))
    == [(10, false), (6, false), (2, true)]
  expect outline("日本語です", 5) == "日本+語で+す"
  expect outline("cafe\u{301}s", 4) == "cafe\u{301}+s"

  // one grapheme, six cells wide
  expect outline("\u{1100}".repeat(3), 4) == "\u{1100}\u{1100}+\u{1100}"
}

test "a byte-order mark isn't a word" { expect outline("\u{feff}# Hi\nyou") == "[Hi] // you" }

test "a heading is still one where two files were joined, each with its byte-order mark" {
  expect outline("\u{feff}# One\r\ntext\r\n\r\n\u{feff}# Two\r\n\r\nmore\r\n")
    == "[One] // text // [Two] // more"
}

test "an invisible word isn't a word" {
  expect outline("# Hi\n\u{200b}\n\nyou \u{200b} two") == "[Hi] // you two"
}

test "two texts that look the same are read the same" (seed: u64) {
  invisible = ["\u{feff}", "\u{200b}", "\u{200e}", "\u{2060}"]
  parts = ["\n", "\n", "\n#", "\n# ", "\n-", "\n• ", "\n1. ", "\n2)", " ", " ", "#", "a", "a"]
  var rng = random.new(seed), plain = Text(), pasted = Text()
  for _ in 0..30 {
    for char in parts[rng.below(parts.size)].chars {
      if rng.below(4) == 0 { pasted.add(invisible[rng.below(invisible.size)]) }
      plain.push_char(char)
      pasted.push_char(char)
    }
  }

  var pieces = of_article(pasted, 24)
  for edit piece in pieces {
    for mark in invisible { piece.text = piece.text.replace(mark, "") }
  }

  expect pieces == of_article(plain, 24)
}

test "control characters never reach the page" {
  expect outline("a\x1b[2Jb\x0cc \u{202e}d") == "a\u{fffd}[2Jb c d"
}

test "no character is lost, and every piece fits" (chars: List<Char>, extra_width: u8) {
  var text = Text()
  for char in chars {
    if char != '#' and not char.is_unsafe_to_print() { text.push_char(char) }
  }

  max_width = 2 + Int(extra_width) % 8
  var words = List<Text>(), word = Text()
  for piece in of_article(text, max_width) {
    expect piece.width <= max_width and (piece.gap is :joined) == not word.is_empty()
    word.add(piece.text)
    if piece.ends_word { words.push(replace(edit word, "")) }
  }

  written = unicode.words(text.trim_prefix("\u{feff}")).map(each_word => "{each_word}")
  expect words
    == written.filter(each_word => not each_word.char_list().all(unicode.is_default_ignorable))
}
