// What a layout puts on each page: words, rules, notices and the lines from continuation.stet.
part of layout

pub type Ink = body | heading | continuation | notice

// Some text, and the cells that it's printed in.
pub data Mark { span: Span, text: Text, ink: Ink }

// The mark is this piece, at this spot.
spec fn prints(mark: Mark, piece: Piece, spot: Span) -> Bool {
  mark.span == spot and mark.text == piece.text
}

spec fn print_all(marks: [Mark], pieces: [Piece], first: Int, spots: [Span]) -> Bool {
  0 <= first <= pieces.size - spots.size and every k, spot in spots {
    any mark in marks { prints(mark, pieces[first + k], spot) }
  }
}

spec fn prints_one_of(mark: Mark, pieces: [Piece], first: Int, spots: [Span]) -> Bool {
  0 <= first <= pieces.size - spots.size
    and any k, spot in spots { prints(mark, pieces[first + k], spot) }
}

// Whether a row is the one below the last line of a heading.
spec fn is_below_heading(row: Int, portion: Portion, pieces: [Piece]) -> Bool {
  portion.first + portion.spots.size <= pieces.size and any k in 1..portion.spots.size {
    pieces[portion.first + k - 1].is_heading
      and pieces[portion.first + k].gap is :paragraph
      and row == portion.spots[k - 1].row + 1
  }
}

spec fn is_rule(mark: Mark) -> Bool {
  mark.text.size == mark.span.width() and every byte in mark.text.bytes { byte == '=' }
}

// The marks have all of the portion's words, rules and continuation lines.
spec fn show_portion(marks: [Mark], portion: Portion, pieces: [Piece], name: Str) -> Bool {
  print_all(marks, pieces, portion.first, portion.spots)
    and (every slot in portion.slots {
      if is_below_heading(slot.row, portion, pieces) {
        any mark in marks { mark.span == slot and is_rule(mark) }
      }
    })
    and (portion.came_from is none
      or any mark in marks { says_came_from(mark, portion.came_from, name) })
    and (portion.goes_to is none or any mark in marks { says_goes_to(mark, portion.goes_to, name) })
}

spec fn is_of_portion(mark: Mark, portion: Portion, pieces: [Piece], name: Str) -> Bool {
  prints_one_of(mark, pieces, portion.first, portion.spots)
    or (is_rule(mark) and is_below_heading(mark.span.row, portion, pieces))
    or says_came_from(mark, portion.came_from, name)
    or says_goes_to(mark, portion.goes_to, name)
}

spec fn show_story(marks: [Mark], page: Int, story: Story, flowed: Flow) -> Bool {
  if story.article is some(article) {
    every portion in flowed.portions {
      if portion.page == page { show_portion(marks, portion, article.pieces, article.name) }
    }
  }
}

// The mark is a part of the story's text, inside the frame that holds it and clear of the notices.
spec fn is_of_story(
  mark: Mark,
  page: Int,
  story: Story,
  setting: Setting,
  notices: [Area],
) -> Bool {
  story.article is some(article) and any portion in setting.flow.portions {
    is_of_portion(mark, portion, article.pieces, article.name)
      and setting.rooms.get(portion.room) is some(room)
      and room.frame < story.frames.size
      and story.frames[room.frame].area.page == page
      and is_free(mark.span, story.frames[room.frame].area, notices)
  }
}

// The mark is one of the notice's words, or on its border.
spec fn is_of_notice(mark: Mark, notice: Notice) -> Bool {
  is_inside(mark.span, notice.area)
    and (prints_one_of(mark, notice.pieces, 0, notice.spots)
      or mark.span.row == notice.area.top
      or mark.span.row == notice.area.bottom - 1
      or mark.span.right == notice.area.left + 1
      or mark.span.left == notice.area.right - 1)
}

spec fn is_outside(span: Span, area: Area) -> Bool {
  not area.top <= span.row < area.bottom or span.right <= area.left or area.right <= span.left
}

spec fn never_overlap(marks: [Mark]) -> Bool {
  every later in 0..marks.size {
    every earlier in 0..later { share_no_cell(marks[earlier].span, marks[later].span) }
  }
}

pub fn Layout.marks(self, page: Page) -> List<Mark> {
  // All that belongs on the page is there.
  claim every index, story in @issue.stories {
    show_story(result, page, story, @settings[index].flow)
  }

  claim every notice in @issue.notices {
    if notice.area.page == page { print_all(result, notice.pieces, 0, notice.spots) }
  }

  // Nothing else is.
  claim every mark in result {
    (any index, story in @issue.stories {
      is_of_story(mark, page, story, @settings[index], @issue.notices.map(notice => notice.area))
    }) or (any notice in @issue.notices { notice.area.page == page and is_of_notice(mark, notice) })
  }

  // Nothing is printed on top of anything else, so no word is there twice.
  claim never_overlap(result)

  spec notices = @issue.notices.map(notice => notice.area)
  var marks = List<Mark>()
  for index, story in @issue.stories {
    invariant never_overlap(marks)
    invariant every done in 0..index {
      show_story(marks, page, @issue.stories[done], @settings[done].flow)
    }

    invariant every mark in marks {
      any done in 0..index {
        is_of_story(mark, page, @issue.stories[done], @settings[done], notices)
      }
    }

    marks.append(@story_marks(index, page))
  }

  for index, notice in @issue.notices {
    invariant never_overlap(marks)
    invariant every mark in marks {
      every later in @issue.notices[index..] {
        later.area.page != page or is_outside(mark.span, later.area)
      }
    }

    if notice.area.page == page { marks.append(notice_marks(notice)) }
  }

  marks
}

fn Layout.story_marks(self, index: Size, page: Page) -> List<Mark> {
  require index < @issue.stories.size
  claim never_overlap(result)
  claim show_story(result, page, @issue.stories[index], @settings[index].flow)
  claim every mark in result {
    is_of_story(
      mark,
      page,
      @issue.stories[index],
      @settings[index],
      @issue.notices.map(notice => notice.area),
    )
  }

  article = @issue.stories[index].article else return []
  var marks = List<Mark>()
  spec portions = @settings[index].flow.portions
  proof clearance.portions_keep_apart(
    @settings[index],
    article.pieces,
    @issue.stories[index].frames,
    @issue.notices.map(notice => notice.area),
  )

  for done, portion in @settings[index].flow.portions {
    invariant never_overlap(marks)
    invariant every mark in marks {
      any earlier in portions[..done] {
        earlier.page == page and has_room_for(earlier.slots, mark.span)
      }
    }

    if portion.page == page {
      marks.append(portion_marks(portion, article.pieces, article.name))
    }
  }

  marks
}

fn portion_marks(portion: Portion, pieces: [Piece], name: Str) -> List<Mark> {
  proved require is_in_its_slots(portion, pieces)
  claim never_overlap(result)
  claim show_portion(result, portion, pieces, name)
  claim every mark in result {
    is_of_portion(mark, portion, pieces, name) and has_room_for(portion.slots, mark.span)
  }

  proof pour.set_text_goes_forward(pieces, portion.first, portion.spots, portion.slots)
  var marks = text_marks(portion, pieces)
  marks.append(heading_rules(portion, pieces, portion.slots))

  if portion.came_from is some(continuation) { marks.push(came_from_mark(continuation, name)) }
  if portion.goes_to is some(continuation) { marks.push(goes_to_mark(continuation, name)) }
  marks
}

fn text_marks(portion: Portion, pieces: [Piece]) -> List<Mark> {
  require portion.end() <= pieces.size
  claim result.size == portion.spots.size
  claim every k, mark in result { prints(mark, pieces[portion.first + k], portion.spots[k]) }

  List.filled_by(portion.spots.size, index => {
    piece = pieces[portion.first + index]
    ink: Ink = if piece.is_heading { :heading } else { :body }
    Mark { span: portion.spots[index], text: piece.text, ink }
  })
}

// Plain text has no bold, so a rule fills the blank row below each heading.
fn heading_rules(portion: Portion, pieces: [Piece], room_slots: [Span]) -> List<Mark> {
  require portion.end() <= pieces.size
  proved require are_in_reading_order(room_slots)
    and is_set(pieces, portion.first, portion.spots, room_slots)
  claim never_overlap(result)
  claim every slot in room_slots {
    if is_below_heading(slot.row, portion, pieces) {
      any rule in result { rule.span == slot }
    }
  }

  claim every rule in result {
    every spot in portion.spots { spot.row != rule.span.row }
  }

  claim every rule in result {
    is_rule(rule) and room_slots.has(rule.span) and is_below_heading(rule.span.row, portion, pieces)
  }

  proof pour.set_text_goes_forward(pieces, portion.first, portion.spots, room_slots)
  var rules = List<Mark>()
  for index in 1..portion.spots.size {
    at = portion.first + index
    if not (pieces[at - 1].is_heading and pieces[at].gap is :paragraph) { continue }
    for done, slot in room_slots {
      invariant every rule in rules {
        rule.span.row < portion.spots[index - 1].row
          or (rule.span.row == portion.spots[index - 1].row + 1
            and room_slots[..done].has(rule.span))
      }

      if slot.row == portion.spots[index - 1].row + 1 {
        rules.push(Mark { span: slot, text: "=".repeat(slot.width()), ink: :heading })
      }
    }
  }

  rules
}

fn notice_marks(notice: Notice) -> List<Mark> {
  claim never_overlap(result)
  claim print_all(result, notice.pieces, 0, notice.spots)
  claim every mark in result { is_of_notice(mark, notice) }

  Area { left, right, top, bottom, .. } = notice.area
  edge = "+{"-".repeat(right - left - 2)}+"
  var marks = List<Mark>()
  for row in top..bottom {
    invariant never_overlap(marks) and every mark in marks { mark.span.row < row }

    if row == top or row == bottom - 1 {
      marks.push(Mark { span: Span { row, left, right }, text: edge, ink: :notice })
    } else {
      marks.push(Mark { span: Span { row, left, right: left + 1 }, text: "|", ink: :notice })
      marks.push(Mark { span: Span { row, left: right - 1, right }, text: "|", ink: :notice })
    }
  }

  for index, span in notice.spots {
    invariant every mark in marks {
      every later in index..notice.spots.size { share_no_cell(mark.span, notice.spots[later]) }
    }

    marks.push(Mark { span, text: notice.pieces[index].text, ink: :notice })
  }

  marks
}
