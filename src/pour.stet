// Sets as much text as fits in one frame. A piece's spot is the cells that it's printed in.
import ./grid { Span }
import ./words { Piece }

// Whether the spots are a sound setting of the pieces from `first` on.
pub spec fn is_set(pieces: [Piece], first: Int, spots: [Span], slots: [Span]) -> Bool {
  0 <= first
    and first + spots.size <= pieces.size
    and (every k in 0..spots.size { spots[k].width() == pieces[first + k].width })
    and (every spot in spots {
      any slot in slots { slot.contains(spot) }
    })
    and (every k in 1..spots.size { reads_after(spots[k - 1], spots[k], pieces[first + k]) })
}

// A piece is on a lower row than the one before it, or to its right. Two words never touch.
pub spec fn reads_after(before: Span, spot: Span, piece: Piece) -> Bool {
  spot.row > before.row
    or (spot.row == before.row and spot.left > before.right)
    or (spot.row == before.row and spot.left == before.right and piece.gap is :joined)
}

// Returns a spot for each piece that fits, from `first` on. `slots` are in reading order.
pub fn pour(pieces: [Piece], first: Size, slots: [Span]) -> List<Span> {
  require first <= pieces.size
  claim is_set(pieces, first, result, slots)

  // A frame never ends in a heading, or in the middle of a word.
  claim if result.size > 0 { not pieces[first + result.size - 1].is_heading }
  claim if result.size > 0 { pieces[first + result.size - 1].ends_word }

  var spots = List<Span>()
  for slot in slots {
    while first + spots.size < pieces.size {
      spot = spot_in(slot, pieces[first + spots.size], spots.last()) else break
      spots.push(spot)
    }
  }

  kept = pieces[first..first + spots.size].find_last_where(can_end_frame) else return []
  spots.truncate(kept + 1)
  spots
}

pub fn can_end_frame(piece: Piece) -> Bool { piece.ends_word and not piece.is_heading }

// Returns where the piece goes in this slot, or none if it has to go in a later one.
fn spot_in(slot: Span, piece: Piece, previous: Span?) -> Span? {
  claim if result is some(spot) { slot.contains(spot) and spot.width() == piece.width }
  claim if result is some(spot) and previous is some(before) { reads_after(before, spot, piece) }

  var left: Int = slot.left
  if previous is some(before) {
    if slot.row < before.row + piece.gap.rows { return none }
    if slot.row == before.row { left = max(left, before.right + piece.gap.spaces) }
  }

  // A long word is split only if it doesn't fit on a line of its own.
  room = slot.right - left
  if piece.width > room { return none }
  if left > slot.left and piece.gap is not :joined and piece.word_width > room { return none }
  Span { row: slot.row, left, right: left + piece.width }
}
