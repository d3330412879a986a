// Flows an article through a chain of frames, and writes the continuation lines between pages.
import ./grid { Page, Span }
import ./pour { is_set }
import ./words { Piece }

// A frame, as the text sees it.
pub data Room { page: Page, slots: List<Span> }

// A continuation line: the slot that it's in, and the page that it names.
pub data Note { slot: Span, page: Page }

// The part of an article that one frame holds.
pub data Portion {
  // The frame's position in its chain.
  frame: Size,
  page: Page,
  // The pieces from `first` on, and where each is printed.
  first: Size,
  spots: List<Span>,
  came_from: Note?,
  goes_to: Note?,
}

pub fn Portion.end(self) -> Int { @first + @spots.size }

// `overflow` counts the words that no frame holds.
pub data Flow { portions: List<Portion>, overflow: Size }

// A frame is too small for both some text and the line that says where the text continues.
type NoRoomForNote { frame: Size }

spec fn word_count(pieces: [Piece]) -> Int { pieces.count(piece => piece.ends_word) }

// The claims don't use `Portion.end`, so that a slip there would fail them.
spec fn next_piece(portion: Portion) -> Int { portion.first + portion.spots.size }

spec fn end_of(portions: [Portion]) -> Int {
  if portions.size == 0 { 0 } else { next_piece(portions[portions.size - 1]) }
}

// The portion holds some text, which is in its frame's slots and clear of its continuation lines.
spec fn is_in_its_frame(portion: Portion, pieces: [Piece], rooms: [Room]) -> Bool {
  portion.frame < rooms.size
    and portion.page == rooms[portion.frame].page
    and portion.spots.size > 0
    and is_set(pieces, portion.first, portion.spots, rooms[portion.frame].slots)
    and (if portion.came_from is some(note) {
      rooms[portion.frame].slots.has(note.slot)
        and portion.spots.all(spot => note.slot.row < spot.row)
    })
    and (if portion.goes_to is some(note) {
      rooms[portion.frame].slots.has(note.slot)
        and portion.spots.all(spot => spot.row < note.slot.row)
    })
}

spec fn ends_in_body_text(portion: Portion, pieces: [Piece]) -> Bool {
  0 < next_piece(portion) <= pieces.size
    and pieces[next_piece(portion) - 1].ends_word
    and not pieces[next_piece(portion) - 1].is_heading
}

// Each portion is in a later frame than the one before it, and starts where that one stopped.
spec fn is_in_order(portions: [Portion]) -> Bool {
  (portions.size == 0 or portions[0].first == 0) and every k in 1..portions.size {
    portions[k].first == next_piece(portions[k - 1]) and portions[k].frame > portions[k - 1].frame
  }
}

// Where the text moves to another page, each side names the other. There are no other notes.
spec fn has_right_notes(portions: [Portion]) -> Bool {
  (portions.size == 0 or portions[0].came_from is none)
    and (portions.size == 0 or portions[portions.size - 1].goes_to is none)
    and every k in 1..portions.size { name_each_other(portions[k - 1], portions[k]) }
}

spec fn name_each_other(before: Portion, after: Portion) -> Bool {
  if before.page == after.page {
    before.goes_to is none and after.came_from is none
  } else {
    before.goes_to?.page == after.page and after.came_from?.page == before.page
  }
}

pub fn flow(pieces: [Piece], rooms: [Room]) -> Flow {
  // Every word appears once and in order, or is counted.
  claim is_in_order(result.portions)
  claim every portion in result.portions { is_in_its_frame(portion, pieces, rooms) }
  claim word_count(pieces[..end_of(result.portions)]) + result.overflow == word_count(pieces)

  // A heading is never left at the bottom of a frame.
  claim every portion in result.portions { ends_in_body_text(portion, pieces) }

  // Continuation lines name the right page.
  claim has_right_notes(result.portions)

  // Whether a frame needs a note depends on the frames after it. So one that turns out to have no
  // room for its note is left empty, and the text is flowed again without it.
  var left_empty = Set<Size>()
  loop {
    portions = fill_chain(pieces, rooms, left_empty) catch too_small {
      left_empty.add(too_small.frame)
      continue
    }

    end = portions.last()?.end() else 0
    return Flow { portions, overflow: pieces[end..].count(piece => piece.ends_word) }
  }
}

fn fill_chain(pieces: [Piece], rooms: [Room], left_empty: Set<Size>) -> List<Portion> {
  claim if succeeds { is_in_order(result) and has_right_notes(result) }
  claim if succeeds {
    every portion in result {
      is_in_its_frame(portion, pieces, rooms) and ends_in_body_text(portion, pieces)
    }
  }

  var portions = List<Portion>()
  for frame in 0..rooms.size {
    // The portions so far would be right if the chain ended here. So a note is only written
    // together with the one that answers it.
    invariant is_in_order(portions) and has_right_notes(portions)
    invariant every portion in portions { portion.frame < frame }
    invariant every portion in portions { is_in_its_frame(portion, pieces, rooms) }

    if left_empty.has(frame) { continue }
    if portions.is_empty() {
      portions.push(fill(pieces, 0, rooms, frame, none, none) else continue)
      continue
    }

    last = portions[portions.size - 1]
    if last.end() == pieces.size { break }
    page = rooms[frame].page
    if last.page == page {
      portions.push(fill(pieces, last.end(), rooms, frame, none, none) else continue)
      continue
    }

    // The last frame gives up its bottom line to the note, but only if this one takes some text.
    shortened = fill(pieces, last.first, rooms, last.frame, last.came_from?.page, page)
      else fail NoRoomForNote { frame: last.frame }
    next = fill(pieces, shortened.end(), rooms, frame, last.page, none) else continue
    portions[portions.size - 1] = shortened
    portions.push(next)
  }

  portions
}

// Fills one frame, with a note in its top or bottom row for each page that's given. Returns none if
// no text fits.
fn fill(
  pieces: [Piece],
  first: Size,
  rooms: [Room],
  frame: Size,
  from_page: Page?,
  to_page: Page?,
) -> Portion? {
  require first <= pieces.size and frame < rooms.size
  claim if result is some(portion) {
    portion.first == first
      and portion.frame == frame
      and portion.came_from?.page == from_page
      and portion.goes_to?.page == to_page
      and is_in_its_frame(portion, pieces, rooms)
      and ends_in_body_text(portion, pieces)
  }

  room = rooms[frame]
  top = try room.slots.first()
  bottom = try room.slots.last()
  text_slots = room.slots.filter(slot => {
    (from_page is none or top.row < slot.row) and (to_page is none or slot.row < bottom.row)
  })

  spots = pour.pour(pieces, first, text_slots)
  if spots.is_empty() { return none }
  Portion {
    frame,
    page: room.page,
    first,
    spots,
    came_from: from_page.map(page => Note { slot: top, page }),
    goes_to: to_page.map(page => Note { slot: bottom, page }),
  }
}
