// Proves that a headline and the columns below it stay in their frame, and out of each other's way.
import ./columns { is_read_before, is_room_of }
import ./flow { Portion, Room, open_slots }
import ./grid { Area, Span, share_no_cell }
import ./heights { Setting, is_set_in, is_setting_of }
import ./issue { Frame, are_all_apart }
import ./slots { is_free, is_inside }
import ./words { Piece }

// Only the headline's slots reach outside a room, and the room's own are then below them.
spec fn keeps_to_its_room(open: [Span], room: Room, first: Int, opening: Int) -> Bool {
  every slot in open {
    if room.frame == opening and slot.row < room.headroom.bottom {
      first == 0
    } else {
      is_inside(slot, room.area)
    }
  }
}

proof fn open_slots_are_free(room: Room, frame: Frame, notices: [Area], first: Int, opening: Int) {
  require is_room_of(room, frame, notices)
  claim every slot in open_slots(room, first, opening) { is_free(slot, frame.area, notices) }
  claim keeps_to_its_room(open_slots(room, first, opening), room, first, opening)
}

// The portion's slots are inside its frame, and clear of the notices.
pub spec fn keeps_to_its_frame(
  portion: Portion,
  rooms: [Room],
  frames: [Frame],
  notices: [Area],
) -> Bool {
  rooms.get(portion.room) is some(room)
    and room.frame < frames.size
    and frames[room.frame].area.page == portion.page
    and every slot in portion.slots { is_free(slot, frames[room.frame].area, notices) }
}

pub spec fn share_no_slot(a: Portion, b: Portion) -> Bool {
  a.page != b.page or every slot in a.slots {
    every other in b.slots { share_no_cell(slot, other) }
  }
}

pub proof fn portions_keep_apart(
  setting: Setting,
  pieces: [Piece],
  frames: [Frame],
  notices: [Area],
) {
  require is_setting_of(setting, pieces, notices) and is_set_in(setting, frames)
  require are_all_apart(frames)

  spec portions = setting.flow.portions
  claim every portion in portions { keeps_to_its_frame(portion, setting.rooms, frames, notices) }
  claim every later in 0..portions.size {
    every earlier in 0..later { share_no_slot(portions[earlier], portions[later]) }
  }

  spec rooms = setting.rooms
  spec opening = flow.opening_frame(portions, rooms)
  flow.rooms_go_forward(portions)
  prove every portion in portions {
    keeps_to_its_frame(portion, rooms, frames, notices)
      and keeps_to_its_room(portion.slots, rooms[portion.room], portion.first, opening)
  } by {
    spec room = rooms[portion.room]
    open_slots_are_free(room, setting.frames[room.frame], notices, portion.first, opening)
  }

  prove every later in 0..portions.size {
    every earlier in 0..later { share_no_slot(portions[earlier], portions[later]) }
  } by {
    spec (a, b) = (rooms[portions[earlier].room], rooms[portions[later].room])
    prove portions[later].first > 0
    prove is_read_before(a, b)
  }
}
