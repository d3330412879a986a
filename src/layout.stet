// An issue with its articles flowed, and what that puts on each page. The screen and the export
// both draw these marks, so they can't disagree.
part marks

import ./columns { are_rooms_of, rooms_of }
import ./flow { Flow, Note, Portion, Room, is_flow_of, is_in_its_slots, words_left }
import ./grid { Area, Page, Span, share_no_cell }
import ./issue { Issue, Story }
import ./notice { Notice }
import ./pour { is_set }
import ./slots { are_in_reading_order, has_room_for, is_free, is_inside }
import ./words { Piece }

// The number of an article's words that no frame holds.
pub data Overflow { file: Text, words: Size }

// `rooms` and `flows` have an item for each of the issue's stories.
pub type Layout {
  pub readonly issue: Issue,
  rooms: List<List<Room>>,
  pub readonly flows: List<Flow>,
}
  claim @rooms.size == @issue.stories.size and @flows.size == @issue.stories.size

  // Each article is flowed through its own frames, and around all of the issue's notices.
  claim every index, story in @issue.stories {
    are_rooms_of(@rooms[index], story.frames, @issue.notices.map(notice => notice.area))
  }
  claim every index, story in @issue.stories { is_laid_out(story, @rooms[index], @flows[index]) }

spec fn is_laid_out(story: Story, rooms: [Room], flowed: Flow) -> Bool {
  match story.article {
    some(article) => is_flow_of(flowed, article.pieces, rooms)
    none => flowed.portions.size == 0 and flowed.overflow == 0
  }
}

pub fn Layout.new(take issue: Issue) -> Layout {
  claim result.issue == old issue

  notices = issue.notices.map(notice => notice.area)
  var rooms = List<List<Room>>(), flows = List<Flow>()
  for story in issue.stories {
    chain = rooms_of(story.frames, notices, story.pieces())
    flows.push(match story.article {
      some(article) => flow.flow(article.pieces, chain)
      none => Flow { portions: [], overflow: 0 }
    })

    rooms.push(chain)
  }

  Layout { issue, rooms, flows }
}

// The overflow has the story's file, and the number of its words that no frame holds.
spec fn reports(overflow: Overflow, story: Story, flowed: Flow) -> Bool {
  story.article is some(article)
    and overflow.file == article.file
    and overflow.words == words_left(flowed.portions, article.pieces)
}

pub fn Layout.overflows(self) -> List<Overflow> {
  // Each article that has words left over is listed once, with their number, and no other is.
  claim every index, story in @issue.stories {
    if story.article is some(article) and words_left(@flows[index].portions, article.pieces) > 0 {
      any overflow in result { reports(overflow, story, @flows[index]) }
    }
  }

  claim every overflow in result {
    overflow.words > 0
      and any index, story in @issue.stories { reports(overflow, story, @flows[index]) }
  }

  claim every later in 0..result.size {
    every earlier in 0..later { result[earlier].file != result[later].file }
  }

  var overflows = List<Overflow>()
  for index, story in @issue.stories {
    if story.article is some(article) and @flows[index].overflow > 0 {
      overflows.push(Overflow { file: article.file, words: @flows[index].overflow })
    }
  }

  overflows
}
