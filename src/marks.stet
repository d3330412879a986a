// What a layout puts on each page.
part of layout

pub type Ink = body | heading | continuation | notice

// Some text, and the cells that it's printed in.
pub data Mark { span: Span, text: Text, ink: Ink }

pub fn Layout.marks(self, page: Page) -> List<Mark> {
  var marks = List<Mark>()
  for index, story in @issue.stories {
    article = story.article else continue
    for portion in @flows[index].portions {
      if portion.page != page { continue }
      frame_slots = @rooms[index][portion.frame].slots
      marks.append(text_marks(portion, article.pieces))
      marks.append(heading_rules(portion, article.pieces, frame_slots))
      if portion.came_from is some(note) { marks.push(came_from_mark(note)) }
      if portion.goes_to is some(note) { marks.push(goes_to_mark(note)) }
    }
  }

  for notice in @issue.notices {
    if notice.area.page == page { marks.append(notice_marks(notice)) }
  }

  marks
}

fn text_marks(portion: Portion, pieces: [Piece]) -> List<Mark> {
  List.filled_by(portion.spots.size, index => {
    piece = pieces[portion.first + index]
    ink: Ink = if piece.is_heading { :heading } else { :body }
    Mark { span: portion.spots[index], text: piece.text, ink }
  })
}

// Plain text has no bold, so a rule fills the blank row below each heading.
fn heading_rules(portion: Portion, pieces: [Piece], frame_slots: [Span]) -> List<Mark> {
  var rules = List<Mark>()
  for index in 1..portion.spots.size {
    at = portion.first + index
    if not (pieces[at - 1].is_heading and pieces[at].gap is :paragraph) { continue }
    for slot in frame_slots {
      if slot.row == portion.spots[index - 1].row + 1 {
        rules.push(Mark { span: slot, text: "=".repeat(slot.width()), ink: :heading })
      }
    }
  }

  rules
}

fn came_from_mark(note: Note) -> Mark {
  page = note.page
  text = first_that_fits(
    ["(Continued from page {page})", "(From page {page})", "From p. {page}"],
    note.slot,
  )
  Mark { span: Span { ..note.slot, right: note.slot.left + text.size }, text, ink: :continuation }
}

fn goes_to_mark(note: Note) -> Mark {
  page = note.page
  text =
    first_that_fits(["(Continued on page {page})", "(To page {page})", "To p. {page}"], note.slot)
  Mark { span: Span { ..note.slot, left: note.slot.right - text.size }, text, ink: :continuation }
}

fn first_that_fits(wordings: [Text], slot: Span) -> Text {
  wordings.first_where(text => text.size <= slot.width())
    else panic("the shortest wording fits the narrowest slot, for any page")
}

fn notice_marks(notice: Notice) -> List<Mark> {
  Area { left, right, top, bottom, .. } = notice.area
  edge = "+{"-".repeat(right - left - 2)}+"
  var marks = List<Mark>()
  for row in top..bottom {
    if row == top or row == bottom - 1 {
      marks.push(Mark { span: Span { row, left, right }, text: edge, ink: :notice })
    } else {
      marks.push(Mark { span: Span { row, left, right: left + 1 }, text: "|", ink: :notice })
      marks.push(Mark { span: Span { row, left: right - 1, right }, text: "|", ink: :notice })
    }
  }

  for index, span in notice.spots {
    marks.push(Mark { span, text: notice.pieces[index].text, ink: :notice })
  }

  marks
}
