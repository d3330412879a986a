// Chooses the rooms of a chain that get text, and fills them.
part of flow

// Whether a room needs a continuation line at its bottom depends on the rooms after it. So one that
// has no space for one is passed over at first. It's filled later, if the text goes on to a room on
// the same page or has nowhere better to go.
fn fill_chain(pieces: [Piece], rooms: [Room]) -> List<Portion> {
  proved require are_well_formed(rooms)
  claim is_sound(result, pieces, rooms)
  claim wastes_no_room(result, pieces, rooms)

  // The rooms from `passed` on are the ones that have been passed over.
  var portions = List<Portion>(), passed: Size = 0
  for index in 0..rooms.size {
    // The chain could end here, and has passed over no room that's sure to take the text.
    invariant is_sound(portions, pieces, rooms)
    invariant portions.size == 0 or can_lead_on(portions[portions.size - 1], pieces)
    invariant every earlier in 0..index {
      if is_roomy(rooms[earlier], pieces) { has_text(earlier, portions) }
    }

    if (portions.last()?.end() else 0) == pieces.size { return portions }
    var run = fill_page(pieces, rooms, portions, passed, index)

    // The rooms that were passed over may have brought this one a heading that it can't hold.
    if not leads_on(run, index, pieces) { run = fill_page(pieces, rooms, portions, index, index) }

    if leads_on(run, index, pieces) {
      join(edit portions, run, pieces, rooms)
      passed = index + 1
    }
  }

  if (portions.last()?.end() else 0) == pieces.size { return portions }
  for index in reverse passed..rooms.size {
    run = fill_page(pieces, rooms, portions, passed, index)
    if not run.is_empty() {
      join(edit portions, run, pieces, rooms)
      return portions
    }
  }

  portions
}

// The portion could stop at `end`, above its room's bottom row.
spec fn can_stop_at(end: Int, portion: Portion, pieces: [Piece]) -> Bool {
  portion.first < end <= next_piece(portion) <= pieces.size
    and ends_body_word(pieces[end - 1])
    and portion.slots.last() is some(bottom)
    and every k in 0..end - portion.first { portion.spots[k].row < bottom.row }
}

spec fn is_last_stop(end: Int, portion: Portion, pieces: [Piece]) -> Bool {
  can_stop_at(end, portion, pieces)
    and every later in end + 1..=next_piece(portion) { not can_stop_at(later, portion, pieces) }
}

spec fn has_room_for_continuation(portion: Portion, pieces: [Piece]) -> Bool {
  any end in 0..=pieces.size { can_stop_at(end, portion, pieces) }
}

spec fn can_lead_on(portion: Portion, pieces: [Piece]) -> Bool {
  next_piece(portion) == pieces.size or has_room_for_continuation(portion, pieces)
}

// Whether the run reaches this room, and there either ends the article or can take a continuation
// line.
fn leads_on(run: [Portion], index: Size, pieces: [Piece]) -> Bool {
  claim result
    == (run.size > 0 and run[run.size - 1].room == index and can_lead_on(run[run.size - 1], pieces))

  last = run.last() else return false
  last.room == index
    and (last.end() == pieces.size or end_above_continuation(last, pieces) is not none)
}

// Returns where the portion would end if it gave up its room's bottom row to a continuation line,
// or none if that would leave it no text.
fn end_above_continuation(portion: Portion, pieces: [Piece]) -> Size? {
  require portion.end() <= pieces.size
  claim (result is not none) == has_room_for_continuation(portion, pieces)
  claim if result is some(end) { is_last_stop(end, portion, pieces) }

  bottom = try portion.slots.last()
  above = portion.spots.find_where(spot => spot.row >= bottom.row) else portion.spots.size
  kept = try pieces[portion.first..portion.first + above].find_last_where(can_end_room)
  portion.first + kept + 1
}

// The run is on one page, and takes up the text from the last of the portions.
spec fn can_follow(run: [Portion], portions: [Portion], pieces: [Piece], rooms: [Room]) -> Bool {
  (every portion in run {
    is_well_filled(portion, pieces, rooms) and portion.goes_to is none
  })
    and have_right_slots(
      run,
      opening_frame(if portions.size == 0 { run } else { portions }, rooms),
      rooms,
    )
    and (every k in 1..run.size { continues_on_page(run[k - 1], run[k]) })
    and (run.size == 0
      or if portions.size == 0 {
        run[0].first == 0 and run[0].came_from is none
      } else {
        continues_on_page(portions[portions.size - 1], run[0])
          or continues_elsewhere(portions[portions.size - 1], run[0], pieces)
      })
}

spec fn continues_on_page(before: Portion, after: Portion) -> Bool {
  after.room > before.room
    and after.page == before.page
    and after.first == next_piece(before)
    and after.came_from is none
}

spec fn continues_elsewhere(before: Portion, after: Portion, pieces: [Piece]) -> Bool {
  after.room > before.room
    and after.page != before.page
    and is_last_stop(after.first, before, pieces)
    and after.came_from?.page == before.page
}

// Pours the text that follows `portions` through the rooms from `start` to `stop` that are on the
// same page as `stop`. Such a run has no portion for a room in which no text fits.
fn fill_page(
  pieces: [Piece],
  rooms: [Room],
  portions: [Portion],
  start: Size,
  stop: Size,
) -> List<Portion> {
  require start <= stop < rooms.size
  proved require are_well_formed(rooms) and is_sound(portions, pieces, rooms)
  proved require portions.size == 0 or portions[portions.size - 1].room < start
  claim can_follow(result, portions, pieces, rooms)

  // One that's roomy always takes the text.
  claim if start == stop
      and is_roomy(rooms[stop], pieces)
      and end_of(portions) < pieces.size
      and (portions.size == 0 or has_room_for_continuation(portions[portions.size - 1], pieces)) {
    result.size == 1 and result[0].room == stop and has_room_for_continuation(result[0], pieces)
  }

  page = rooms[stop].area.page
  var first: Size = 0, from_page: Page? = none
  if portions.last() is some(last) {
    first = last.end()
    if last.page != page {
      first = end_above_continuation(last, pieces) else return []
      from_page = last.page
    }
  }

  var run = List<Portion>()
  for index in start..stop + 1 {
    invariant every portion in run { portion.room < index and portion.page == page }

    if rooms[index].area.page != page { continue }
    opening = rooms[portions.first()?.room else run.first()?.room else index].frame
    next = run.last()?.end() else first
    open = rooms[index].slots_for(next, opening)
    portion = fill(pieces, next, rooms, index, open, if run.is_empty() { from_page } else { none })
    run.push(portion else continue)
  }

  run
}

// Adds a run to the portions. A continuation line is only written here, together with the one that
// answers it.
fn join(edit portions: List<Portion>, take run: List<Portion>, pieces: [Piece], rooms: [Room]) {
  require not run.is_empty()
  proved require is_sound(portions, pieces, rooms) and can_follow(run, portions, pieces, rooms)
  claim is_sound(portions, pieces, rooms)
  claim portions.last() == (old run).last()
  claim every portion in old portions { has_text(portion.room, portions) }

  if edit portions.last() is some(last) and last.page != run[0].page {
    last.hand_on_to(run[0], pieces, rooms)
  }

  portions.append(run)
}

// Gives up the room's bottom row to a continuation line, and the text from there on to `next`.
fn Portion.hand_on_to(edit self, next: Portion, pieces: [Piece], rooms: [Room]) {
  proved require is_well_filled(self, pieces, rooms) and @goes_to is none
  proved require is_last_stop(next.first, self, pieces)
  claim is_well_filled(self, pieces, rooms)
  claim next_piece(self) == next.first and @goes_to?.page == next.page

  bottom = @slots.last() else panic("a room that holds text has a slot")
  @spots.truncate(next.first - @first)
  @goes_to = Continuation { slot: bottom, page: next.page }
}

// Fills the slots that are open in one room, with a continuation line in their top row if a page is
// given. Returns none if no text fits.
fn fill(
  pieces: [Piece],
  first: Size,
  rooms: [Room],
  index: Size,
  open: [Span],
  from_page: Page?,
) -> Portion? {
  require first <= pieces.size and index < rooms.size
  proved require are_in_reading_order(open)
  claim if has_room_at(first, pieces, open) {
    result is some(portion) and has_room_for_continuation(portion, pieces)
  }

  claim if result is some(portion) {
    portion.first == first
      and portion.room == index
      and portion.slots == open
      and portion.came_from?.page == from_page
      and portion.goes_to is none
      and is_well_filled(portion, pieces, rooms)
  }

  page = rooms[index].area.page
  top = try open.first()
  text_slots = open.filter(slot => from_page is none or top.row < slot.row)
  spots = pour.pour(pieces, first, text_slots)
  if spots.is_empty() { return none }
  came_from = from_page.map(source => Continuation { slot: top, page: source })
  Portion { room: index, page, slots: open, first, spots, came_from, goes_to: none }
}
