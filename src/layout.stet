// An issue with its articles flowed, and what that puts on each page. The screen and the export
// both draw these marks, so they can't disagree.
import ./flow { Flow, Note, Portion, Room, is_flow_of, words_left }
import ./grid { Area, Page, Span }
import ./issue { Issue, Story }
import ./notice { Notice }
import ./slots { are_slots_of }
import ./words { Piece }

pub type Ink = body | heading | continuation | notice

// Some text, and the cells that it's printed in.
pub data Mark { span: Span, text: Text, ink: Ink }

// The number of an article's words that no frame holds.
pub data Overflow { file: Text, words: Size }

// `rooms` and `flows` have an item for each of the issue's stories.
pub type Layout {
  pub readonly issue: Issue,
  rooms: List<List<Room>>,
  pub readonly flows: List<Flow>,
}
  claim @rooms.size == @issue.stories.size and @flows.size == @issue.stories.size

  // Each article is flowed through its own frames, and around all of the issue's notices.
  claim every index, story in @issue.stories {
    are_rooms_of(@rooms[index], story.frames, @issue.notices.map(notice => notice.area))
  }
  claim every index, story in @issue.stories { is_laid_out(story, @rooms[index], @flows[index]) }

spec fn are_rooms_of(rooms: [Room], frames: [Area], notices: [Area]) -> Bool {
  rooms.size == frames.size and every position, frame in frames {
    rooms[position].page == frame.page and are_slots_of(rooms[position].slots, frame, notices)
  }
}

spec fn is_laid_out(story: Story, rooms: [Room], flowed: Flow) -> Bool {
  match story.article {
    some(article) => is_flow_of(flowed, article.pieces, rooms)
    none => flowed.portions.size == 0 and flowed.overflow == 0
  }
}

pub fn Layout.new(take issue: Issue) -> Layout {
  claim result.issue == old issue

  notices = issue.notices.map(notice => notice.area)
  var rooms = List<List<Room>>(), flows = List<Flow>()
  for story in issue.stories {
    chain = rooms_of(story.frames, notices)
    flows.push(match story.article {
      some(article) => flow.flow(article.pieces, chain)
      none => Flow { portions: [], overflow: 0 }
    })

    rooms.push(chain)
  }

  Layout { issue, rooms, flows }
}

fn rooms_of(frames: [Area], notices: [Area]) -> List<Room> {
  claim are_rooms_of(result, frames, notices)

  frames.map(frame => Room { page: frame.page, slots: slots.of_frame(frame, notices) })
}

// The overflow has the story's file, and the number of its words that no frame holds.
spec fn reports(overflow: Overflow, story: Story, flowed: Flow) -> Bool {
  story.article is some(article)
    and overflow.file == article.file
    and overflow.words == words_left(flowed.portions, article.pieces)
}

pub fn Layout.overflows(self) -> List<Overflow> {
  // Each article that has words left over is listed once, with their number, and no other is.
  claim every index, story in @issue.stories {
    if story.article is some(article) and words_left(@flows[index].portions, article.pieces) > 0 {
      any overflow in result { reports(overflow, story, @flows[index]) }
    }
  }

  claim every overflow in result {
    overflow.words > 0
      and any index, story in @issue.stories { reports(overflow, story, @flows[index]) }
  }

  claim every later in 0..result.size {
    every earlier in 0..later { result[earlier].file != result[later].file }
  }

  var overflows = List<Overflow>()
  for index, story in @issue.stories {
    if story.article is some(article) and @flows[index].overflow > 0 {
      overflows.push(Overflow { file: article.file, words: @flows[index].overflow })
    }
  }

  overflows
}

pub fn Layout.marks(self, page: Page) -> List<Mark> {
  var marks = List<Mark>()
  for index, story in @issue.stories {
    article = story.article else continue
    for portion in @flows[index].portions {
      if portion.page != page { continue }
      frame_slots = @rooms[index][portion.frame].slots
      marks.append(text_marks(portion, article.pieces))
      marks.append(heading_rules(portion, article.pieces, frame_slots))
      if portion.came_from is some(note) { marks.push(came_from_mark(note)) }
      if portion.goes_to is some(note) { marks.push(goes_to_mark(note)) }
    }
  }

  for notice in @issue.notices {
    if notice.area.page == page { marks.append(notice_marks(notice)) }
  }

  marks
}

fn text_marks(portion: Portion, pieces: [Piece]) -> List<Mark> {
  List.filled_by(portion.spots.size, index => {
    piece = pieces[portion.first + index]
    ink: Ink = if piece.is_heading { :heading } else { :body }
    Mark { span: portion.spots[index], text: piece.text, ink }
  })
}

// Plain text has no bold, so a rule fills the blank row below each heading.
fn heading_rules(portion: Portion, pieces: [Piece], frame_slots: [Span]) -> List<Mark> {
  var rules = List<Mark>()
  for index in 1..portion.spots.size {
    at = portion.first + index
    if not (pieces[at - 1].is_heading and pieces[at].gap is :paragraph) { continue }
    for slot in frame_slots {
      if slot.row == portion.spots[index - 1].row + 1 {
        rules.push(Mark { span: slot, text: "=".repeat(slot.width()), ink: :heading })
      }
    }
  }

  rules
}

fn came_from_mark(note: Note) -> Mark {
  page = note.page
  text = first_that_fits(
    ["(Continued from page {page})", "(From page {page})", "From p. {page}"],
    note.slot,
  )
  Mark { span: Span { ..note.slot, right: note.slot.left + text.size }, text, ink: :continuation }
}

fn goes_to_mark(note: Note) -> Mark {
  page = note.page
  text =
    first_that_fits(["(Continued on page {page})", "(To page {page})", "To p. {page}"], note.slot)
  Mark { span: Span { ..note.slot, left: note.slot.right - text.size }, text, ink: :continuation }
}

fn first_that_fits(wordings: [Text], slot: Span) -> Text {
  wordings.first_where(text => text.size <= slot.width())
    else panic("the shortest wording fits the narrowest slot, for any page")
}

fn notice_marks(notice: Notice) -> List<Mark> {
  Area { left, right, top, bottom, .. } = notice.area
  edge = "+{"-".repeat(right - left - 2)}+"
  var marks = List<Mark>()
  for row in top..bottom {
    if row == top or row == bottom - 1 {
      marks.push(Mark { span: Span { row, left, right }, text: edge, ink: :notice })
    } else {
      marks.push(Mark { span: Span { row, left, right: left + 1 }, text: "|", ink: :notice })
      marks.push(Mark { span: Span { row, left: right - 1, right }, text: "|", ink: :notice })
    }
  }

  for index, span in notice.spots {
    marks.push(Mark { span, text: notice.pieces[index].text, ink: :notice })
  }

  marks
}
