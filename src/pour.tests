// Pours text into a picture of a room, in which dots are slots, and returns the picture filled in.
fn poured(text: Str, picture: [Str], max_width: Size = 8) -> List<Text> {
  var slots = List<Span>()
  for row, line in picture {
    var left = 0
    for run in line.split('#') {
      if not run.is_empty() { slots.push(Span { row, left, right: left + run.size }) }
      left += run.size + 1
    }
  }

  pieces = words.of_article(text, max_width)
  var rows = picture.map(line => "{line}")
  for index, spot in pour(pieces, 0, slots) {
    line = rows[spot.row]
    rows[spot.row] = "{line[..spot.left]}{pieces[index].text}{line[spot.right..]}"
  }

  rows
}

const blank = "........"

test "each line takes as many words as fit" {
  expect poured("one four two three", [blank, blank]) == ["one.four", "two....."]
}

test "a paragraph follows a blank row, and a list's item starts a line" {
  expect poured("a\n\nb\n- c", [blank, blank, blank, blank])
    == ["a.......", blank, "b.......", "-.c....."]
}

test "text steps over a notice, and a word waits for a slot that's wide enough" {
  expect poured("aa bb cccc d", ["...##...", "...#####", blank])
    == ["aa.##bb.", "...#####", "cccc.d.."]
}

test "a paragraph doesn't start on the far side of a notice" {
  expect poured("a\n\nb", ["...##...", blank, blank]) == ["a..##...", blank, "b......."]
}

test "a heading stays only if a line of its text does" {
  text = "a\n# Head\nb"
  expect poured(text, [blank, blank, blank, blank]) == ["a.......", blank, blank, blank]
  expect poured(text, [blank, blank, blank, blank, blank])
    == ["a.......", blank, "Head....", blank, "b......."]
}

test "a bullet isn't enough text to stay with a heading" {
  text = "# Links\n- abcdefgh"
  expect poured(text, [blank, blank, blank]) == [blank, blank, blank]
  expect poured(text, [blank, blank, blank, blank]) == ["Links...", blank, "-.......", "abcdefgh"]

  // A dash with no item after it is just a word.
  expect poured("a -\n-", [blank, blank]) == ["a.-.....", "-......."]
}

test "headings in a row move on together" {
  expect poured("# One\n# Two\nb", [blank, blank, blank, blank]) == [blank, blank, blank, blank]
}

test "a long word starts a line, and is never left half set" {
  expect poured("a bbbbccccdd e", [blank, blank, blank], 4) == ["a.......", "bbbbcccc", "dd.e...."]
  expect poured("a bbbbccccdd e", [blank, blank], 4) == ["a.......", blank]
  expect poured("a bbbbcc", [blank], 4) == ["a.bbbbcc"]
}
