// Finds an article's headings, paragraphs and items, and the words that only lead in to others.
part of words

// What an item of a list starts with.
type Marker = bullet | number(Int)

// One line of a file, read without regard to the others. A heading's words leave out its hashes.
type Line { words: List<Word>, is_heading: Bool, marker: Marker? }

fn read_line(text: Str) -> Line {
  var words = words_of(text)
  is_heading = words.size > 1 and is_hashes(words[0].text) and visible(text).starts_with("#")
  if is_heading { words.remove(0) }
  marker = marker_of(words)
  Line { words, is_heading, marker }
}

fn is_hashes(word: Str) -> Bool { visible(word).trim_chars("#").is_empty() }

// A number only counts if it starts its line and a word follows it there, as in "12) Eat".
fn marker_of(words: [Word]) -> Marker? {
  first = try words.first()
  if visible(first.text) is "-" | "*" | "•" { return :bullet }
  if words.size < 2 { return none }

  // An item's number has only the digits 0 to 9, and `parse_digits` refuses those of other scripts.
  digits = try first.opening_digits_in_any_script()
  :number(try digits.parse_digits(10))
}

// Returns the digits of a word that starts its line, and is one to three digits and "." or ")".
fn Word.opening_digits_in_any_script(self) -> Text? {
  if not @starts_line { return none }
  seen = visible(@text)
  digits = try (seen.strip_suffix(".") else seen.strip_suffix(")"))
  chars = digits.char_list()
  if 1 <= chars.size <= 3 and chars.all(unicode.is_digit) { digits } else { none }
}

// Where the lines so far have left off. A numbered list is a paragraph that has a numbered item.
type Place = between_paragraphs | in_paragraph | in_numbered_list

// A line runs on from the one before it if its gap is a space. In a paragraph that has no numbered
// item yet, any number but 1 may just be where a sentence was wrapped.
table gap_before(is_heading: Bool, marker: Marker?, place: Place) -> Gap {
  true | _                | _                   => :paragraph
  _    | _                | :between_paragraphs => :paragraph
  _    | some(:bullet)    | _                   => :line
  _    | some(:number(1)) | _                   => :line
  _    | some(:number(_)) | :in_numbered_list   => :line
  _    | _                | _                   => :space
}

// `marker` is that of the item that the line starts, if it starts one.
table place_after(is_heading: Bool, marker: Marker?, place: Place) -> Place {
  true | _                | _                 => :between_paragraphs
  _    | some(:number(_)) | _                 => :in_numbered_list
  _    | _                | :in_numbered_list => :in_numbered_list
  _    | _                | _                 => :in_paragraph
}

// Returns an article's words, with their gaps, and with the headings and the items' markers noted.
fn read_markup(text: Str) -> List<Word> {
  var words = List<Word>(), place = Place.between_paragraphs
  for written in text.replace("\r\n", "\n").replace("\r", "\n").lines() {
    var line = read_line(written)
    if line.words.is_empty() {
      place = :between_paragraphs
      continue
    }

    gap = gap_before(line.is_heading, line.marker, place)
    marker = if gap is :space { none } else { line.marker }
    place = place_after(line.is_heading, marker, place)

    line.words[0].gap = gap
    line.words[0].is_marker = marker is not none
    for edit word in line.words { word.is_heading = line.is_heading }
    words.append(take line.words)
  }

  words
}

// A heading with nothing below it would be alone at the bottom of any frame, so it's plain text.
fn make_last_headings_plain(edit words: List<Word>) {
  for edit word in reverse words {
    if not word.is_heading { break }
    word.is_heading = false
  }
}

// A bullet or a number leads in to the rest of its item. And since a heading would look just as
// alone with only a row of dashes below it, so does all that comes between it and its text.
fn mark_lead_ins(edit words: List<Word>) {
  last_text = words.find_last_where(Word.is_text) else 0
  var is_after_heading = false
  for index in 0..words.size {
    word = words[index]
    leads_to_item = word.is_marker and words.get(index + 1)?.gap == :space
    leads_to_text =
      is_after_heading and index < last_text and not word.is_heading and not word.is_text()
    is_after_heading = word.is_heading or leads_to_text
    words[index].is_lead_in = leads_to_item or leads_to_text
  }
}

// Whether the word could start a heading's text. It has a letter or a digit, and doesn't look like
// an item's number, whether or not it is one.
fn Word.is_text(self) -> Bool {
  if @opening_digits_in_any_script() is not none { return false }
  @text.chars.any(
    char => (unicode.is_letter(char) or unicode.is_digit(char))
      and not unicode.is_default_ignorable(char)
  )
}
