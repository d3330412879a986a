// Makes up articles, and reads them as README.md and NOTES.md say to, without src/words.stet.
import random
import unicode

// What a word is the first of, if anything.
pub type Opening = nothing | item | paragraph

// `leads_in` is true of a word between a heading and the start of its text.
pub data Word {
  text: Text,
  opens: Opening,
  is_heading: Bool,
  is_item_number: Bool,
  // It starts its line and is written as an item's number is, whether or not it's one.
  is_line_number: Bool,
  leads_in: Bool = false,
}

// The words that look like an item's number in the tests, with the number that each is, if any.
const numbers: List<(Text, Int?)> = [
  ("1.", 1),
  ("1)", 1),
  ("001.", 1),
  ("0.", 0),
  ("2.", 2),
  ("12)", 12),
  ("999.", 999),
  ("0001.", none),
  ("2027.", none),
  ("(1)", none),
  ("1.)", none),
]

pub fn words_of_article(text: Str) -> List<Word> {
  var words = List<Word>(), is_after_break = true
  for line in text.trim_prefix("\u{feff}").replace("\r\n", "\n").split_in(ascii_set("\r\n")) {
    var written = words_of(line)
    first = written.first() else {
      is_after_break = true
      continue
    }

    is_heading = line.starts_with("#") and first == "#".repeat(first.size) and written.size > 1
    var opens: Opening = if first is "-" | "*" | "•" { :item } else { :nothing }
    if is_heading or is_after_break { opens = :paragraph }

    line_number = numbers.first_where(known => known.0 == first)?.1
    number = if written.size > 1 { line_number } else { none }
    paragraph = words[(words.find_last_where(word => word.opens is :paragraph) else 0)..]
    is_item = number is not none
      and (opens is :paragraph or number == 1 or paragraph.any(word => word.is_item_number))
    if is_item and opens is :nothing { opens = :item }

    if is_heading { written.remove(0) }
    for index, word in written {
      is_item_number = is_item and index == 0
      words.push(Word {
        text: word,
        opens: replace(edit opens, :nothing),
        is_heading,
        is_item_number,
        is_line_number: line_number is not none and index == 0,
      })
    }

    is_after_break = is_heading
  }

  // Headings at the very end are plain text.
  for edit word in reverse words {
    if not word.is_heading { break }
    word.is_heading = false
  }

  for index in 1..words.size {
    words[index].leads_in = (words[index - 1].is_heading or words[index - 1].leads_in)
      and says_nothing(words[index])
      and not words[index..].all(says_nothing)
  }

  words
}

fn says_nothing(word: Word) -> Bool {
  word.is_line_number or not word.text.bytes.any(byte => byte.is_letter() or byte.is_digit())
}

// Whether the first of these words is a heading's or leads in to its text, or is a number or a
// bullet that has an item after it.
pub fn stays_with_next(words: [Word]) -> Bool {
  is_bullet = words[0].opens is not :nothing and words[0].text is "-" | "*" | "•"
  words[0].is_heading
    or words[0].leads_in
    or words[0].is_item_number
    or (is_bullet and words.get(1)?.opens == :nothing)
}

// Of the characters that aren't printed as they are, this knows the ones that the tests use.
pub fn words_of(text: Str) -> List<Text> {
  printed = text.replace("\u{202e}", "").replace("\x1b", "\u{fffd}")
  unicode.words(printed).filter(word => word != "\u{200b}").map(word => "{word}")
}

// These take one cell or two, and from one character to five.
const letters = [
  "x",
  "é",
  "e\u{301}",
  "日",
  "👍🏽",
  "👨\u{200d}👩\u{200d}👧",
  "\x1b",
  "x\u{202e}",
  "#",
]

// Makes up a file's name, which may be too long for any continuation line.
pub fn made_up_file(edit rng: random.Rng, initial: Str) -> Text {
  var name: Text = initial
  for _ in 0..rng.below([10, 70][rng.below(2)]) {
    name.add(letters[rng.below(letters.size)])
    name.add(["", "", "ß", " 2)", ".txt", ":"][rng.below(6)])
  }

  name + [".txt", ".TXT"][rng.below(2)]
}

// Lines that have something on them, but no text.
const ornaments = ["-", "•", "##", "* * *", "\u{2800}", "1.", "------------------------------"]

// Lines whose only text is a number.
const figures = ["- 1040.", "- 104.", "2027.", "555-0142.", "$25.", "(12)", "1. 2)", "--- 1."]

// Makes up an article in which no two words are alike, apart from bullets, ornaments and numbers.
// It has every kind of line and of line ending, and some words that are too long for a column.
pub fn made_up_article(edit rng: random.Rng, word_count: Int) -> Text {
  var text: Text = if rng.below(4) == 0 { "\u{feff}" } else { "" }
  for number in 0..word_count {
    ending = ["\n", "\n", "\r\n", "\r"][rng.below(4)]
    text.add(match rng.below(59) {
      0 | 1 => "{ending}{["", " \t", "\u{200b}"][rng.below(3)]}{ending}"
      2..=5 => "{ending}{"#".repeat(1 + rng.below(3))} "
      6..=8 => "{ending}{["-", "*", "•", "  -"][rng.below(4)]} "
      9..=18 => "{ending}"
      19 => "{["\t", "\u{a0}", " \u{200b} ", "\x0c"][rng.below(4)]}"
      20..=22 => "{ending}{ornaments[rng.below(ornaments.size)]}{ending.repeat(1 + rng.below(2))}"
      23..=27 => "{ending}{["", "", " "][rng.below(3)]}{numbers[rng.below(numbers.size)].0} "
      28..=30 => "{ending}{figures[rng.below(figures.size)]}{ending.repeat(1 + rng.below(2))}"
      else => " "
    })

    text.add("w{number}")
    is_ascii = rng.below(3) > 0
    for _ in 0..if rng.below(20) == 0 { rng.below(70) } else { rng.below(7) } {
      text.add(if is_ascii { "x" } else { letters[rng.below(letters.size)] })
    }
  }

  text
}
