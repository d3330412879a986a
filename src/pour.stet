// Sets as much text as fits in one room, which is a wide frame or one column of a frame. A piece's
// spot is the cells that it's printed in.
import ./grid { Span }
import ./slots { are_in_reading_order, comes_before }
import ./words { Piece }

// Whether the spots are a sound setting of the pieces from `first` on.
pub spec fn is_set(pieces: [Piece], first: Int, spots: [Span], slots: [Span]) -> Bool {
  0 <= first
    and first + spots.size <= pieces.size
    and (every k in 0..spots.size { spots[k].width() == pieces[first + k].width })
    and (every k in 0..spots.size {
      any slot in slots { sits_in(slot, spots[k], pieces[first + k]) }
    })
    and (every k in 1..spots.size { reads_after(spots[k - 1], spots[k], pieces[first + k]) })
}

// Each spot is on a lower row than all of those before it, or to their right.
pub spec fn go_forward(spots: [Span]) -> Bool {
  every later in 0..spots.size {
    every earlier in 0..later {
      spots[earlier].row < spots[later].row
        or (spots[earlier].row == spots[later].row and spots[earlier].right <= spots[later].left)
    }
  }
}

pub proof fn set_text_goes_forward(pieces: [Piece], first: Int, spots: [Span], slots: [Span]) {
  require is_set(pieces, first, spots, slots)
  claim go_forward(spots)
}

// A word is only split if it starts a line.
pub spec fn sits_in(slot: Span, spot: Span, piece: Piece) -> Bool {
  slot.contains(spot)
    and (spot.left == slot.left
      or piece.gap is :joined
      or spot.left + piece.word_width <= slot.right)
}

// A piece is on a lower row than the one before it, or to its right. Two words never touch.
pub spec fn reads_after(before: Span, spot: Span, piece: Piece) -> Bool {
  match piece.gap {
    :joined => spot.row > before.row or (spot.row == before.row and spot.left >= before.right)
    :space => spot.row > before.row or (spot.row == before.row and spot.left > before.right)
    :line => spot.row > before.row
    :paragraph => spot.row > before.row + 1
  }
}

// Whether a room could hold just this: some text, which ends with a whole word that's not a
// heading.
pub spec fn is_whole_setting(pieces: [Piece], first: Int, spots: [Span], slots: [Span]) -> Bool {
  is_set(pieces, first, spots, slots)
    and spots.size > 0
    and ends_body_word(pieces[first + spots.size - 1])
}

// A lead-in, such as a bullet, doesn't count, since it could be all that follows a heading.
pub spec fn ends_body_word(piece: Piece) -> Bool {
  piece.ends_word and not piece.is_heading and not piece.is_lead_in
}

// The spots hold all that the others do, and none of it on a lower row.
pub spec fn is_as_tight(spots: [Span], other: [Span]) -> Bool {
  other.size <= spots.size and every k in 0..other.size { spots[k].row <= other[k].row }
}

spec fn is_no_later(spot: Span, other: Span) -> Bool {
  spot.row < other.row or (spot.row == other.row and spot.right <= other.right)
}

// No piece is later than in the other setting, whose next piece is past the slots that are done.
spec fn stays_ahead(spots: [Span], other: [Span], done: [Span]) -> Bool {
  (every k in 0..min(spots.size, other.size) { is_no_later(spots[k], other[k]) })
    and (spots.size >= other.size or every slot in done { comes_before(slot, other[spots.size]) })
}

// Returns a spot for each piece that fits, from `first` on.
pub fn pour(pieces: [Piece], first: Size, slots: [Span]) -> List<Span> {
  require first <= pieces.size
  proved require are_in_reading_order(slots)
  claim is_set(pieces, first, result, slots)

  // A room never ends in a heading or a lead-in, or in the middle of a word.
  claim if result.size > 0 { ends_body_word(pieces[first + result.size - 1]) }

  // There's no way to fit more in.
  claim every other: List<Span> {
    if is_whole_setting(pieces, first, other, slots) { is_as_tight(result, other) }
  }

  var spots = List<Span>()
  for done, slot in slots {
    while first + spots.size < pieces.size {
      invariant every other: List<Span> {
        if is_set(pieces, first, other, slots) { stays_ahead(spots, other, slots[..done]) }
      }

      spot = spot_in(slot, pieces[first + spots.size], spots.last()) else break
      spots.push(spot)
    }
  }

  kept = pieces[first..first + spots.size].find_last_where(can_end_room) else return []
  spots.truncate(kept + 1)
  spots
}

pub fn can_end_room(piece: Piece) -> Bool {
  piece.ends_word and not piece.is_heading and not piece.is_lead_in
}

// Returns where the piece goes in this slot, or none if it has to go in a later one.
fn spot_in(slot: Span, piece: Piece, previous: Span?) -> Span? {
  claim if result is some(spot) { sits_in(slot, spot, piece) and spot.width() == piece.width }
  claim if result is some(spot) and previous is some(before) { reads_after(before, spot, piece) }

  var left: Int = slot.left
  if previous is some(before) {
    if slot.row < before.row + piece.gap.rows { return none }
    if slot.row == before.row { left = max(left, before.right + piece.gap.spaces) }
  }

  // A long word is split only if it doesn't fit on a line of its own.
  room = slot.right - left
  if piece.width > room { return none }
  if left > slot.left and piece.gap is not :joined and piece.word_width > room { return none }
  Span { row: slot.row, left, right: left + piece.width }
}
