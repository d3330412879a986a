import random

// A frame whose lines each hold one of the test's words.
fn room(page: Page, lines: Int) -> Room {
  area = Area { page, left: 0, right: 2, top: 0, bottom: max(lines, 1) }
  Room { frame: 0, area, slots: List.filled_by(lines, row => Span { row, left: 0, right: 2 }) }
}

// Shows what each frame holds, with <N for "from page N" and >N for "to page N", and the overflow.
fn flowed(text: Str, rooms: [Room]) -> (List<Text>, Int) {
  pieces = words.of_article(text, 2)
  outcome = flow(pieces, rooms)
  var frames = List.filled(rooms.size, Text())
  for portion in outcome.portions {
    edit shown = frames[portion.room]
    if portion.came_from is some(line) { shown.add("<{line.page}") }
    for piece in pieces[portion.first..portion.end()] { shown.add(piece.text) }
    if portion.goes_to is some(line) { shown.add(">{line.page}") }
  }

  (frames, outcome.overflow)
}

const letters = "a b c d e f"

test "text pours from one frame to the next, and the rest is counted" {
  expect flowed(letters, [room(1, 2), room(1, 3)]) == (["ab", "cde"], 1)
  expect flowed(letters, []) == ([], 6)
  expect flowed("", [room(1, 2), room(2, 3)]) == (["", ""], 0)
}

test "a move to another page costs a line on each side" {
  expect flowed(letters, [room(1, 3), room(4, 4), room(2, 9)]) == (["ab>4", "<1cd>2", "<4ef"], 0)
}

test "an article that ends exactly at the bottom doesn't continue" {
  expect flowed(letters, [room(1, 6), room(2, 9)]) == (["abcdef", ""], 0)
}

test "a continuation line names the page with the text, not that of a frame that's too small" {
  expect flowed(letters, [room(1, 3), room(2, 1), room(3, 9)]) == (["ab>3", "", "<1cdef"], 0)
  expect flowed(letters, [room(1, 3), room(2, 0), room(1, 9)]) == (["abc", "", "def"], 0)
  expect flowed(letters, [room(1, 3), room(2, 1)]) == (["abc", ""], 3)
}

test "a frame with no room for its continuation line stays empty" {
  expect flowed(letters, [room(1, 3), room(2, 2), room(3, 9)]) == (["ab>3", "", "<1cdef"], 0)
  expect flowed(letters, [room(1, 3), room(1, 1), room(2, 9)]) == (["ab>2", "", "<1cdef"], 0)
  expect flowed(letters, [room(1, 1), room(1, 3), room(2, 9)]) == (["a", "bc>2", "<1def"], 0)
}

test "a heading moves on when the continuation line takes the line below it" {
  text = "a\n# H\nb c"
  expect flowed(text, [room(1, 5), room(1, 9)]) == (["aHb", "c"], 0)
  expect flowed(text, [room(1, 5), room(2, 9)]) == (["a>2", "<1Hbc"], 0)
}

test "a heading that can't stay with its text is counted with it" {
  expect flowed("a\n# H\nb", [room(1, 4)]) == (["a"], 2)
}

test "a long word is wholly in one frame, or counted once" {
  expect flowed("a bbccd e", [room(1, 3), room(1, 3)]) == (["a", "bbccd"], 1)
  expect flowed("a bbccd e", [room(1, 3)]) == (["a"], 2)
}

test "a frame isn't left empty for a continuation line that it turns out not to need" {
  expect flowed(letters, [room(1, 1), room(2, 0)]) == (["a", ""], 5)
  expect flowed(letters, [room(1, 3), room(1, 1), room(2, 1)]) == (["abc", "d", ""], 2)
  expect flowed(letters, [room(1, 3), room(1, 1), room(2, 2), room(1, 9)])
    == (["abc", "d", "", "ef"], 0)
}

test "a frame with no room for a To line doesn't push a heading into one that's too small for it" {
  expect flowed("a\n# H\nb", [room(1, 1), room(1, 2), room(2, 9)]) == (["", "a>2", "<1Hb"], 0)
}

// Holds a chain to NOTES.md's rule on empty frames. Each word takes a line, so room is easy to
// count.
fn expect_no_room_is_wasted(word_count: Int, rooms: [Room]) {
  portions = flow(words.of_article("a ".repeat(word_count), 2), rooms).portions
  for frame, tried in rooms {
    before = portions.last_where(portion => portion.room < frame)
    after = portions.first_where(portion => portion.room > frame)
    needs_top = before is some(earlier) and earlier.page != tried.area.page
    needs_bottom = after is some(later) and later.page != tried.area.page
    words_left = word_count - (before?.end() else 0)
    lines = tried.slots.size - Int(needs_top)
    if portions.first_where(portion => portion.room == frame) is some(portion) {
      expect portion.spots.size == min(words_left, lines - Int(needs_bottom))
    } else if needs_top and before is some(earlier) and not has_line_to_spare(earlier, rooms) {
      // The frame before can't point here. It has to give way to one that can carry the text on.
      expect words_left == 0 or tried.slots.size < 3
    } else {
      expect words_left == 0 or lines - Int(needs_bottom) < 1
    }
  }
}

fn has_line_to_spare(portion: Portion, rooms: [Room]) -> Bool {
  rooms[portion.room].slots.size >= 2 + Int(portion.came_from is not none)
}

test "in every chain of four small frames, one stays empty only if it has no room" {
  set_time_limit(120s)
  choices = List.filled_by(12, index => room(1 + index / 4, index % 4))
  first = choices[each(0..4)]
  word_count = each(1, 2, 3, 5, 13)
  for second in choices {
    for third in choices {
      for fourth in choices {
        expect_no_room_is_wasted(word_count, [first, second, third, fourth])
      }
    }
  }
}

test "in a longer chain, a frame stays empty only if it has no room" (seed: u64) {
  var rng = random.new(seed), rooms = List<Room>()
  for _ in 0..rng.below(14) { rooms.push(room(1 + rng.below(3), rng.below(5))) }
  expect_no_room_is_wasted(rng.below(20), rooms)
}
