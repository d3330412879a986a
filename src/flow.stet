// Flows an article through the rooms of a chain, and writes the continuation lines between pages.
part filling

import ./grid { Area, Page, Span }
import ./pour { can_end_room, ends_body_word, is_as_tight, is_set, is_whole_setting }
import ./slots { are_in_reading_order }
import ./words { Piece }

// A wide frame, or one column of a frame that's in columns, as the text sees it. `frame` is that
// frame's position in its chain.
pub data Room { frame: Size, area: Area, slots: List<Span>, headroom: Headroom = Headroom {} }

// What the headline and its rule take if the article starts in a frame: the rows above `bottom`,
// whose slots go across all of its columns. A wide frame sets nothing aside.
pub data Headroom { slots: List<Span> = [], bottom: Int = 0 }

// Returns the slots for the text from `first` on, if the article starts in the frame `opening`. The
// headline goes with whichever column opens the article, so it's never without text below it.
fn Room.slots_for(self, first: Size, opening: Size) -> List<Span> {
  proved require is_well_formed(self)
  claim result == open_slots(self, first, opening) and are_in_reading_order(result)

  if @frame != opening { return @slots }
  below = @slots.filter(slot => slot.row >= @headroom.bottom)
  if first == 0 { @headroom.slots + below } else { below }
}

// A continuation line: the slot that it's in, and the page that it names.
pub data Continuation { slot: Span, page: Page }

// The part of an article that one room holds.
pub data Portion {
  // The room's position in its chain.
  room: Size,
  page: Page,
  // The room's slots, as the headline leaves them.
  slots: List<Span>,
  // The pieces from `first` on, and where each is printed.
  first: Size,
  spots: List<Span>,
  came_from: Continuation?,
  goes_to: Continuation?,
}

pub fn Portion.end(self) -> Int { @first + @spots.size }

// `overflow` counts the words that no room holds.
pub data Flow { portions: List<Portion>, overflow: Size }

spec fn word_count(pieces: [Piece]) -> Int { pieces.count(piece => piece.ends_word) }

// The claims don't use `Portion.end`, so that a slip there would fail them.
spec fn next_piece(portion: Portion) -> Int { portion.first + portion.spots.size }

spec fn end_of(portions: [Portion]) -> Int {
  if portions.size == 0 { 0 } else { next_piece(portions[portions.size - 1]) }
}

pub spec fn open_slots(room: Room, first: Int, opening: Int) -> [Span] {
  if room.frame != opening { return room.slots }
  below = room.slots.filter(slot => slot.row >= room.headroom.bottom)
  if first == 0 { room.headroom.slots + below } else { below }
}

// Only the first portion has the headline's slots, and the rest of its frame is below them.
pub spec fn have_right_slots(portions: [Portion], opening: Int, rooms: [Room]) -> Bool {
  every portion in portions {
    portion.room < rooms.size
      and portion.slots == open_slots(rooms[portion.room], portion.first, opening)
  }
}

// The frame that the article starts in.
pub spec fn opening_frame(portions: [Portion], rooms: [Room]) -> Int {
  if portions.size > 0 and portions[0].room < rooms.size {
    rooms[portions[0].room].frame
  } else {
    -1
  }
}

spec fn is_in_its_room(portion: Portion, pieces: [Piece], rooms: [Room]) -> Bool {
  portion.room < rooms.size
    and portion.page == rooms[portion.room].area.page
    and is_in_its_slots(portion, pieces)
}

// The portion holds some text, which is in its slots and clear of its continuation lines.
pub spec fn is_in_its_slots(portion: Portion, pieces: [Piece]) -> Bool {
  are_in_reading_order(portion.slots)
    and portion.spots.size > 0
    and is_set(pieces, portion.first, portion.spots, portion.slots)
    and (if portion.came_from is some(line) { portion.slots.first() == line.slot })
    and (if portion.goes_to is some(line) { portion.slots.last() == line.slot })
    and are_between_continuations(portion.spots, portion)
}

spec fn are_between_continuations(spots: [Span], portion: Portion) -> Bool {
  every spot in spots {
    (if portion.came_from is some(line) { line.slot.row < spot.row })
      and (if portion.goes_to is some(line) { spot.row < line.slot.row })
  }
}

// There's no way to fit more text between the room's continuation lines.
spec fn is_full(portion: Portion, pieces: [Piece]) -> Bool {
  every other: List<Span> {
    if is_whole_setting(pieces, portion.first, other, portion.slots)
        and are_between_continuations(other, portion) {
      is_as_tight(portion.spots, other)
    }
  }
}

// The text from `first` on can start in the room, and leave its top and bottom rows for
// continuation lines.
spec fn has_room_at(first: Int, pieces: [Piece], slots: [Span]) -> Bool {
  slots.size > 0 and any spots: List<Span> {
    is_whole_setting(pieces, first, spots, slots)
      and every spot in spots { slots[0].row < spot.row < slots[slots.size - 1].row }
  }
}

spec fn is_roomy(room: Room, pieces: [Piece]) -> Bool {
  every first in 0..pieces.size {
    has_room_at(first, pieces, room.slots)
      and has_room_at(first, pieces, open_slots(room, first, room.frame))
  }
}

spec fn has_text(index: Int, portions: [Portion]) -> Bool {
  any portion in portions { portion.room == index }
}

// A room that could take the text wherever it has got to is only empty if the article ends first.
spec fn wastes_no_room(portions: [Portion], pieces: [Piece], rooms: [Room]) -> Bool {
  every index, room in rooms {
    if is_roomy(room, pieces) and not has_text(index, portions) {
      end_of(portions) == pieces.size
        and (portions.size == 0 or portions[portions.size - 1].room < index)
    }
  }
}

pub spec fn is_well_formed(room: Room) -> Bool {
  are_in_reading_order(room.slots)
    and are_in_reading_order(room.headroom.slots)
    and every slot in room.headroom.slots { slot.row < room.headroom.bottom }
}

spec fn are_well_formed(rooms: [Room]) -> Bool {
  every room in rooms { is_well_formed(room) }
}

spec fn ends_in_body_text(portion: Portion, pieces: [Piece]) -> Bool {
  0 < next_piece(portion) <= pieces.size and ends_body_word(pieces[next_piece(portion) - 1])
}

// Each portion is in a later room than the one before it, and starts where that one stopped.
spec fn is_in_order(portions: [Portion]) -> Bool {
  (portions.size == 0 or portions[0].first == 0) and every k in 1..portions.size {
    portions[k].first == next_piece(portions[k - 1]) and portions[k].room > portions[k - 1].room
  }
}

// Where the text moves to another page, each side names the other. There are no other continuation
// lines.
spec fn has_right_continuations(portions: [Portion]) -> Bool {
  (portions.size == 0 or portions[0].came_from is none)
    and (portions.size == 0 or portions[portions.size - 1].goes_to is none)
    and every k in 1..portions.size { name_each_other(portions[k - 1], portions[k]) }
}

spec fn name_each_other(before: Portion, after: Portion) -> Bool {
  if before.page == after.page {
    before.goes_to is none and after.came_from is none
  } else {
    before.goes_to?.page == after.page and after.came_from?.page == before.page
  }
}

// The portions would be right if the chain ended with them.
spec fn is_sound(portions: [Portion], pieces: [Piece], rooms: [Room]) -> Bool {
  is_in_order(portions)
    and has_right_continuations(portions)
    and have_right_slots(portions, opening_frame(portions, rooms), rooms)
    and every portion in portions { is_well_filled(portion, pieces, rooms) }
}

spec fn is_well_filled(portion: Portion, pieces: [Piece], rooms: [Room]) -> Bool {
  is_in_its_room(portion, pieces, rooms)
    and ends_in_body_text(portion, pieces)
    and is_full(portion, pieces)
}

// The number of words after the last one that the portions hold.
pub spec fn words_left(portions: [Portion], pieces: [Piece]) -> Int {
  word_count(pieces) - word_count(pieces[..end_of(portions).clamp(0, pieces.size)])
}

// All that `flow` claims, for the types that keep a Flow.
pub spec fn is_flow_of(flowed: Flow, pieces: [Piece], rooms: [Room]) -> Bool {
  is_sound(flowed.portions, pieces, rooms)
    and wastes_no_room(flowed.portions, pieces, rooms)
    and flowed.overflow == words_left(flowed.portions, pieces)
}

pub fn flow(pieces: [Piece], rooms: [Room]) -> Flow {
  proved require are_well_formed(rooms)

  // Every word appears once and in order, or is counted.
  claim is_in_order(result.portions)
  claim every portion in result.portions { is_in_its_room(portion, pieces, rooms) }
  claim have_right_slots(result.portions, opening_frame(result.portions, rooms), rooms)
  claim word_count(pieces[..end_of(result.portions)]) + result.overflow == word_count(pieces)

  // A heading is never left at the bottom of a room.
  claim every portion in result.portions { ends_in_body_text(portion, pieces) }

  // Continuation lines name the right page.
  claim has_right_continuations(result.portions)

  // A room that has text is full, and a roomy one isn't passed over.
  claim every portion in result.portions { is_full(portion, pieces) }
  claim wastes_no_room(result.portions, pieces, rooms)

  portions = fill_chain(pieces, rooms)
  end = portions.last()?.end() else 0
  Flow { portions, overflow: pieces[end..].count(piece => piece.ends_word) }
}

pub proof fn rooms_go_forward(portions: [Portion]) {
  require is_in_order(portions)
  claim every later in 0..portions.size {
    every earlier in 0..later { portions[earlier].room < portions[later].room }
  }
}
