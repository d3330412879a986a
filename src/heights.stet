// Finds the least height at which a frame holds the end of its article. A frame's height can change
// what the frames before it hold, so each height is tried by flowing the whole chain.
import ./columns { are_rooms_of, rooms_of }
import ./flow { Flow, Portion, Room, is_flow_of }
import ./grid { Area, Down, page_rows }
import ./issue { Frame }
import ./words { Piece }

// An article in its chain. `frames` have the heights at which they're set.
pub data Setting { frames: List<Frame>, rooms: List<Room>, flow: Flow }

pub spec fn is_setting_of(setting: Setting, pieces: [Piece], notices: [Area]) -> Bool {
  are_rooms_of(setting.rooms, setting.frames, notices)
    and is_flow_of(setting.flow, pieces, setting.rooms)
}

// Sets each frame at its full height.
fn set(pieces: [Piece], frames: [Frame], notices: [Area]) -> Setting {
  claim result.frames == frames and is_setting_of(result, pieces, notices)

  rooms = rooms_of(frames, notices, pieces)
  Setting { frames, rooms, flow: flow.flow(pieces, rooms) }
}

fn with_bottom(frames: [Frame], position: Size, bottom: Down) -> List<Frame> {
  require position < frames.size and frames[position].area.top < bottom
  claim result.size == frames.size and every index, frame in frames {
    result[index]
      == if index == position {
        Frame { ..frame, area: Area { ..frame.area, bottom } }
      } else {
        frame
      }
  }

  var changed = copy frames
  changed[position].area = Area { ..frames[position].area, bottom }
  changed
}

spec fn is_in_frame(portion: Portion, position: Int, rooms: [Room]) -> Bool {
  portion.room < rooms.size and rooms[portion.room].frame == position
}

// No word is left over, and the last is in this frame.
pub spec fn ends_in(setting: Setting, position: Int) -> Bool {
  setting.flow.overflow == 0
    and setting.flow.portions.last() is some(last)
    and is_in_frame(last, position, setting.rooms)
}

// Returns the position of the frame in which the article ends, or none if it ends in none.
pub fn Setting.last_frame(self) -> Size? {
  claim every position: Size { (result == position) == ends_in(self, position) }

  if @flow.overflow > 0 { return none }
  @rooms[(try @flow.portions.last()).room].frame
}

spec fn share_of(position: Int, portions: [Portion], rooms: [Room]) -> Int {
  portions.sum(portion => if is_in_frame(portion, position, rooms) {
    portion.spots.size
  } else {
    0
  })
}

// Returns the number of pieces that each frame holds.
fn Setting.shares(self) -> List<Int> {
  claim result.size == @frames.size
  claim every position, share in result { share == share_of(position, @flow.portions, @rooms) }

  var shares = List.filled(@frames.size, 0)
  for portion in @flow.portions { shares[@rooms[portion.room].frame] += portion.spots.size }
  shares
}

// Each frame is set at its real size, except that one in columns may be shorter if the article ends
// in it.
pub spec fn is_set_in(setting: Setting, frames: [Frame]) -> Bool {
  setting.frames.size == frames.size and every position, frame in frames {
    setting.frames[position] == frame
      or (frame.is_in_columns
        and ends_in(setting, position)
        and is_top_of(setting.frames[position], frame))
  }
}

spec fn is_top_of(part: Frame, frame: Frame) -> Bool {
  part.is_in_columns == frame.is_in_columns
    and (part.area.page, part.area.left, part.area.right, part.area.top)
      == (frame.area.page, frame.area.left, frame.area.right, frame.area.top)
    and part.area.bottom <= frame.area.bottom
}

// Both have the text in order, so each word is in the same frame of both, or is left over in both.
spec fn hold_the_same(a: Setting, b: Setting) -> Bool {
  a.flow.overflow == b.flow.overflow and every position in 0..a.frames.size {
    share_of(position, a.flow.portions, a.rooms) == share_of(position, b.flow.portions, b.rooms)
  }
}

// Sets an article in its chain. If it ends in a frame that's in columns, those are leveled.
pub fn level(pieces: [Piece], frames: [Frame], notices: [Area]) -> Setting {
  claim is_setting_of(result, pieces, notices) and is_set_in(result, frames)

  // Leveling never moves a word to another frame, or into the overflow.
  claim hold_the_same(result, set(pieces, frames, notices))
  claim result.last_frame() == set(pieces, frames, notices).last_frame()

  // At no lesser height would the frame hold the same words.
  claim if result.last_frame() is some(last) and frames[last].is_in_columns {
    every bottom in frames[last].area.top + 1..result.frames[last].area.bottom {
      set(pieces, with_bottom(frames, last, bottom), notices).last_frame() != last
        or not hold_the_same(set(pieces, with_bottom(frames, last, bottom), notices), result)
    }
  }

  full = set(pieces, frames, notices)
  position = full.last_frame() else return full
  Frame { area, is_in_columns } = frames[position]
  if not is_in_columns { return full }

  for bottom in area.top + 1..area.bottom {
    shorter = set(pieces, with_bottom(frames, position, bottom), notices)
    if shorter.last_frame() == position and shorter.shares() == full.shares() { return shorter }
  }

  full
}

// Returns the highest bottom edge with which the article ends in a frame, or none if none on the
// page will do. Other frames may be in its way.
pub fn fitting_bottom(pieces: [Piece], frames: [Frame], notices: [Area], position: Size) -> Down? {
  require position < frames.size

  // The article ends in the frame at that height, and at no lesser one.
  claim if result is some(bottom) { frames[position].area.top < bottom }
  claim every bottom in frames[position].area.top + 1..=(result else page_rows) {
    ends_in(level(pieces, with_bottom(frames, position, bottom), notices), position)
      == (result == bottom)
  }

  for bottom in frames[position].area.top + 1..page_rows + 1 {
    tried = set(pieces, with_bottom(frames, position, bottom), notices)
    if tried.last_frame() == position { return bottom }
  }

  none
}
