// Finds the room that notices leave in a frame. A slot is a stretch of one row that can hold text.
import ./grid { Area, Span }

// Anything narrower would be a trickle of short words.
pub const min_width = 12

// The blank cells between a notice and the text on each side of it.
const margin = 1

pub spec fn is_inside(span: Span, frame: Area) -> Bool {
  frame.top <= span.row < frame.bottom and frame.left <= span.left and span.right <= frame.right
}

pub spec fn is_clear_of(span: Span, page: Int, notice: Area) -> Bool {
  notice.page != page
    or not notice.top <= span.row < notice.bottom
    or span.right < notice.left
    or notice.right < span.left
}

// Returns the frame's slots in reading order.
pub fn of_frame(frame: Area, notices: [Area]) -> List<Span> {
  claim every slot in result { is_inside(slot, frame) and slot.width() >= min_width }
  claim every slot in result {
    every notice in notices { is_clear_of(slot, frame.page, notice) }
  }

  var slots = List<Span>()
  for row in frame.top..frame.bottom {
    slots.push(Span { row, left: frame.left, right: frame.right })
  }

  slots.retain(slot => slot.width() >= min_width)
  for notice in notices {
    if notice.page == frame.page { slots = cut_out(slots, notice) }
  }

  slots
}

// Returns what's left of the slots beside a notice.
fn cut_out(slots: [Span], notice: Area) -> List<Span> {
  claim every part in result { part.width() >= min_width or slots.has(part) }
  claim every part in result { is_clear_of(part, notice.page, notice) }
  claim every part in result { slots.any(slot => slot.contains(part)) }

  var parts = List<Span>()
  for slot in slots {
    if not notice.top <= slot.row < notice.bottom {
      parts.push(slot)
      continue
    }

    right = min(slot.right, notice.left - margin)
    if right - slot.left >= min_width { parts.push(Span { ..slot, right }) }
    left = max(slot.left, notice.right + margin)
    if slot.right - left >= min_width { parts.push(Span { ..slot, left }) }
  }

  parts
}
