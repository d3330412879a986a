// A frame whose lines each hold one of the test's words.
fn room(page: Page, lines: Int) -> Room {
  Room { page, slots: List.filled_by(lines, row => Span { row, left: 0, right: 2 }) }
}

// Shows what each frame holds, with <N for "from page N" and >N for "on page N", and the overflow.
fn flowed(text: Str, rooms: [Room]) -> (List<Text>, Int) {
  pieces = words.of_article(text, 2)
  outcome = flow(pieces, rooms)
  var frames = List.filled(rooms.size, Text())
  for portion in outcome.portions {
    edit shown = frames[portion.frame]
    if portion.came_from is some(note) { shown.add("<{note.page}") }
    for piece in pieces[portion.first..portion.end()] { shown.add(piece.text) }
    if portion.goes_to is some(note) { shown.add(">{note.page}") }
  }

  (frames, outcome.overflow)
}

const letters = "a b c d e f"

test "text pours from one frame to the next, and the rest is counted" {
  expect flowed(letters, [room(1, 2), room(1, 3)]) == (["ab", "cde"], 1)
  expect flowed(letters, []) == ([], 6)
  expect flowed("", [room(1, 2), room(2, 3)]) == (["", ""], 0)
}

test "a move to another page costs a line on each side" {
  expect flowed(letters, [room(1, 3), room(4, 4), room(2, 9)]) == (["ab>4", "<1cd>2", "<4ef"], 0)
}

test "an article that ends exactly at the bottom doesn't continue" {
  expect flowed(letters, [room(1, 6), room(2, 9)]) == (["abcdef", ""], 0)
}

test "a note names the page where the text is, and not that of a frame that's too small" {
  expect flowed(letters, [room(1, 3), room(2, 1), room(3, 9)]) == (["ab>3", "", "<1cdef"], 0)
  expect flowed(letters, [room(1, 3), room(2, 0), room(1, 9)]) == (["abc", "", "def"], 0)
  expect flowed(letters, [room(1, 3), room(2, 1)]) == (["abc", ""], 3)
}

test "a frame with no room for its note stays empty" {
  expect flowed(letters, [room(1, 3), room(2, 2), room(3, 9)]) == (["ab>3", "", "<1cdef"], 0)
  expect flowed(letters, [room(1, 3), room(1, 1), room(2, 9)]) == (["ab>2", "", "<1cdef"], 0)
  expect flowed(letters, [room(1, 1), room(1, 3), room(2, 9)]) == (["a", "bc>2", "<1def"], 0)
}

test "a heading moves on when the note takes the line below it" {
  text = "a\n# H\nb c"
  expect flowed(text, [room(1, 5), room(1, 9)]) == (["aHb", "c"], 0)
  expect flowed(text, [room(1, 5), room(2, 9)]) == (["a>2", "<1Hbc"], 0)
}

test "a heading that can't stay with its text is counted with it" {
  expect flowed("a\n# H\nb", [room(1, 4)]) == (["a"], 2)
}

test "a long word is wholly in one frame, or counted once" {
  expect flowed("a bbccd e", [room(1, 3), room(1, 3)]) == (["a", "bbccd"], 1)
  expect flowed("a bbccd e", [room(1, 3)]) == (["a"], 2)
}
