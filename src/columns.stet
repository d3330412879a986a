// Divides a chain's frames into the rooms that its article flows through.
import ./flow { Headroom, Room }
import ./grid { Area, column_count, column_step, column_width }
import ./issue { Frame }
import ./pour
import ./slots { are_in_reading_order, are_slots_of, is_free }
import ./words { Piece }

// The area is all of a wide frame, or one of the page's columns within a frame that's in columns.
pub spec fn is_part_of(area: Area, frame: Frame) -> Bool {
  if not frame.is_in_columns { return area == frame.area }
  (area.page, area.top, area.bottom) == (frame.area.page, frame.area.top, frame.area.bottom)
    and area.left is 0 | 27 | 54
    and area.right == area.left + 24
    and frame.area.left <= area.left
    and area.right <= frame.area.right
}

pub spec fn is_room_of(room: Room, frame: Frame, notices: [Area]) -> Bool {
  is_part_of(room.area, frame)
    and are_slots_of(room.slots, room.area, notices)
    and is_headroom_of(room.headroom, frame, notices)
}

spec fn is_headroom_of(headroom: Headroom, frame: Frame, notices: [Area]) -> Bool {
  (frame.is_in_columns or headroom.bottom == 0)
    and are_in_reading_order(headroom.slots)
    and every slot in headroom.slots {
      slot.row < headroom.bottom and is_free(slot, frame.area, notices)
    }
}

pub spec fn is_read_before(room: Room, later: Room) -> Bool {
  room.frame < later.frame
    or (room.frame == later.frame
      and room.area.right < later.area.left
      and room.headroom.bottom == later.headroom.bottom)
}

spec fn are_in_chain_order(rooms: [Room]) -> Bool {
  every later in 0..rooms.size {
    every earlier in 0..later { is_read_before(rooms[earlier], rooms[later]) }
  }
}

spec fn cover(rooms: [Room], position: Int, frame: Frame) -> Bool {
  every area: Area {
    if is_part_of(area, frame) {
      any room in rooms { room.frame == position and room.area == area }
    }
  }
}

// There's a room for each part of each frame, frame by frame and from left to right, and no other.
pub spec fn are_rooms_of(rooms: [Room], frames: [Frame], notices: [Area]) -> Bool {
  (every room in rooms {
    room.frame < frames.size and is_room_of(room, frames[room.frame], notices)
  })
    and are_in_chain_order(rooms)
    and every position, frame in frames { cover(rooms, position, frame) }
}

pub fn rooms_of(frames: [Frame], notices: [Area], pieces: [Piece]) -> List<Room> {
  claim are_rooms_of(result, frames, notices)

  var rooms = List<Room>()
  for position, frame in frames { rooms.append(rooms_in(frame, position, notices, pieces)) }

  rooms
}

fn rooms_in(frame: Frame, position: Size, notices: [Area], pieces: [Piece]) -> List<Room> {
  claim every room in result { room.frame == position and is_room_of(room, frame, notices) }
  claim are_in_chain_order(result) and cover(result, position, frame)

  headroom = headroom_of(frame, notices, pieces)
  parts_of(frame)
    .map(area => Room { frame: position, area, slots: slots.of_area(area, notices), headroom })
}

fn parts_of(frame: Frame) -> List<Area> {
  claim every area: Area { result.has(area) == is_part_of(area, frame) }
  claim every later in 0..result.size {
    every earlier in 0..later { result[earlier].right < result[later].left }
  }

  if not frame.is_in_columns { return [frame.area] }
  var parts = List<Area>()
  for column in 0..column_count {
    left = column * column_step
    right = left + column_width
    if frame.area.left <= left and right <= frame.area.right {
      parts.push(Area { ..frame.area, left, right })
    }
  }

  parts
}

// The headline and its rule are set as they would be if the frame were wide.
fn headroom_of(frame: Frame, notices: [Area], pieces: [Piece]) -> Headroom {
  claim is_headroom_of(result, frame, notices)

  count = headline_size(pieces)
  if count == 0 or not frame.is_in_columns { return Headroom {} }
  wide = slots.of_area(frame.area, notices)

  // If no text would fit below it even then, the headline leaves the columns no rows.
  bottom = match pour.pour(pieces, 0, wide).get(count - 1) {
    some(last) => last.row + 2
    none => frame.area.bottom
  }

  Headroom { slots: wide.filter(slot => slot.row < bottom), bottom }
}

// Returns the number of pieces in the heading that opens an article, if one does.
fn headline_size(pieces: [Piece]) -> Size {
  if pieces.first()?.is_heading != true { return 0 }
  1 + (pieces[1..].find_where(piece => piece.gap is :paragraph) else pieces.size - 1)
}
