// A boxed notice. Its box grows to hold its text, so a notice never overflows.
import ./grid { Across, Area, Page, Span, page_rows }
import ./pour { go_forward }
import ./words { Piece }

// The border and a blank cell, on each side of the text.
const inset = 2

// Narrower than this, most words would be split.
pub const min_width = 12

pub type Notice {
  pub readonly text: Text,
  pub readonly area: Area,
  pub readonly pieces: List<Piece>,
  // Where each piece is printed.
  pub readonly spots: List<Span>,
}
  claim @area.right - @area.left >= min_width

  // Every word of a notice is inside its border.
  claim @spots.size == @pieces.size
  claim every spot in @spots {
    @area.top < spot.row < @area.bottom - 1 and @area.left < spot.left and spot.right < @area.right
  }

  // The words are in reading order, and each has cells of its own.
  claim go_forward(@spots)
  claim every k, spot in @spots { spot.width() == @pieces[k].width }

// Returns a notice at `area`, extended downward if its text needs that. Returns none if it's too
// narrow, or would run off the page.
pub fn Notice.fit(text: Str, area: Area) -> Notice? {
  if area.width() < min_width { return none }
  left = area.left + inset
  right = area.right - inset
  pieces = words.of_notice(text, right - left)
  slots = List.filled_by(page_rows, row => Span { row, left, right })
  set = pour.pour(pieces, 0, slots)
  if set.size < pieces.size { return none }
  proof pour.set_text_goes_forward(pieces, 0, set, slots)

  rows = (set.map(spot => spot.row).max() else 0) + 1
  bottom = max(area.bottom, area.top + rows + 2)
  if bottom > page_rows { return none }

  // The text is centered both ways.
  top = area.top + (bottom - area.top - rows) / 2
  spots = set.map(spot => {
    shift = (right - row_end(set, spot.row)) / 2
    Span { row: top + spot.row, left: spot.left + shift, right: spot.right + shift }
  })

  Notice { text, area: Area { ..area, bottom }, pieces, spots }
}

// Returns where the text on a row ends.
fn row_end(spots: [Span], row: Int) -> Across {
  proved require go_forward(spots)
  claim every spot in spots {
    if spot.row == row { spot.right <= result }
  }

  claim result == 0 or any spot in spots { spot.right == result }

  spots.last_where(spot => spot.row == row)?.right else 0
}

// Returns the notice with other text or at another area. A box that was only as tall as its text
// stays that way, unless it's being made taller.
pub fn Notice.changed(self, text: Str, area: Area) -> Notice? {
  is_snug = @spots.first()?.row == @area.top + 1 and @spots.last()?.row == @area.bottom - 2
  if is_snug and area.height() == @area.height() {
    Notice.fit(text, Area { ..area, bottom: area.top + 1 })
  } else {
    Notice.fit(text, area)
  }
}

pub fn Notice.on_page(self, page: Page) -> Notice {
  Notice { ..self, area: Area { ..@area, page } }
}
