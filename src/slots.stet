// Finds the space that notices leave in a frame or a column. A slot is a stretch of one row that
// can hold text.
import ./grid { Area, Span }

// Anything narrower would be a trickle of short words.
pub const min_width = 12

// The blank cells between a notice and the text on each side of it.
const margin = 1

pub spec fn is_inside(span: Span, area: Area) -> Bool {
  area.top <= span.row < area.bottom and area.left <= span.left and span.right <= area.right
}

pub spec fn is_clear_of(span: Span, page: Int, notice: Area) -> Bool {
  notice.page != page
    or not notice.top <= span.row < notice.bottom
    or span.right < notice.left
    or notice.right < span.left
}

// Text can go in these cells.
pub spec fn is_free(span: Span, area: Area, notices: [Area]) -> Bool {
  is_inside(span, area) and every notice in notices { is_clear_of(span, area.page, notice) }
}

pub spec fn comes_before(span: Span, later: Span) -> Bool {
  span.row < later.row or (span.row == later.row and span.right < later.left)
}

pub spec fn are_in_reading_order(slots: [Span]) -> Bool {
  every later in 0..slots.size {
    every earlier in 0..later { comes_before(slots[earlier], slots[later]) }
  }
}

pub spec fn has_room_for(slots: [Span], span: Span) -> Bool {
  any slot in slots { slot.contains(span) }
}

// The slots are all of the area's free stretches that are wide enough, and nothing else.
pub spec fn are_slots_of(slots: [Span], area: Area, notices: [Area]) -> Bool {
  are_in_reading_order(slots)
    and (every slot in slots { is_free(slot, area, notices) and slot.width() >= min_width })
    and (every span: Span {
      if is_free(span, area, notices) and span.width() >= min_width { has_room_for(slots, span) }
    })
}

pub fn of_area(area: Area, notices: [Area]) -> List<Span> {
  claim are_slots_of(result, area, notices)

  var slots = List<Span>()
  for row in area.top..area.bottom { slots.push(Span { row, left: area.left, right: area.right }) }

  slots.retain(slot => slot.width() >= min_width)
  for notice in notices {
    if notice.page == area.page { slots = cut_out(slots, notice) }
  }

  slots
}

// Returns what's left of the slots beside a notice.
fn cut_out(slots: [Span], notice: Area) -> List<Span> {
  claim every part in result { part.width() >= min_width or slots.has(part) }
  claim every part in result { is_clear_of(part, notice.page, notice) }
  claim every part in result { slots.any(slot => slot.contains(part)) }
  claim if are_in_reading_order(slots) { are_in_reading_order(result) }
  claim every span: Span {
    if has_room_for(slots, span)
        and is_clear_of(span, notice.page, notice)
        and span.width() >= min_width {
      has_room_for(result, span)
    }
  }

  var parts = List<Span>()
  for slot in slots {
    if not notice.top <= slot.row < notice.bottom {
      parts.push(slot)
      continue
    }

    right = min(slot.right, notice.left - margin)
    if right - slot.left >= min_width { parts.push(Span { ..slot, right }) }
    left = max(slot.left, notice.right + margin)
    if slot.right - left >= min_width { parts.push(Span { ..slot, left }) }
  }

  parts
}
