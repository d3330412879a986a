// An issue with its articles flowed, and what that puts on each page. The screen and the export
// both draw these marks, so they can't disagree.
part continuation, marks

import unicode
import ./clearance
import ./flow { Continuation, Flow, Portion, is_in_its_slots, words_left }
import ./grid { Area, Page, Span, share_no_cell }
import ./heights { Setting, is_set_in, is_setting_of }
import ./issue { Issue, Story }
import ./notice { Notice }
import ./pour { is_set }
import ./slots { are_in_reading_order, has_room_for, is_free, is_inside }
import ./words { Piece }

// The number of an article's words that no frame holds.
pub data Overflow { file: Text, words: Size }

// `settings` has an item for each of the issue's stories.
pub type Layout { pub readonly issue: Issue, pub readonly settings: List<Setting> }
  claim @settings.size == @issue.stories.size

  // Each article is flowed through its own frames, and around all of the issue's notices.
  claim every index, story in @issue.stories {
    is_laid_out(story, @settings[index], @issue.notices.map(notice => notice.area))
  }

spec fn is_laid_out(story: Story, setting: Setting, notices: [Area]) -> Bool {
  is_set_in(setting, story.frames) and match story.article {
    some(article) => is_setting_of(setting, article.pieces, notices)
    none => setting.flow.portions.size == 0 and setting.flow.overflow == 0
  }
}

pub fn Layout.new(take issue: Issue) -> Layout {
  claim result.issue == old issue

  notices = issue.notices.map(notice => notice.area)
  settings = issue.stories.map(story => heights.level(story.pieces(), story.frames, notices))
  Layout { issue, settings }
}

// The overflow has the story's file, and the number of its words that no frame holds.
spec fn reports(overflow: Overflow, story: Story, flowed: Flow) -> Bool {
  story.article is some(article)
    and overflow.file == article.file
    and overflow.words == words_left(flowed.portions, article.pieces)
}

pub fn Layout.overflows(self) -> List<Overflow> {
  // Each article that has words left over is listed once, with their number, and no other is.
  claim every index, story in @issue.stories {
    if story.article is some(article)
        and words_left(@settings[index].flow.portions, article.pieces) > 0 {
      any overflow in result { reports(overflow, story, @settings[index].flow) }
    }
  }

  claim every overflow in result {
    overflow.words > 0
      and any index, story in @issue.stories { reports(overflow, story, @settings[index].flow) }
  }

  claim every later in 0..result.size {
    every earlier in 0..later { result[earlier].file != result[later].file }
  }

  var overflows = List<Overflow>()
  for index, story in @issue.stories {
    if story.article is some(article) and @settings[index].flow.overflow > 0 {
      overflows.push(Overflow { file: article.file, words: @settings[index].flow.overflow })
    }
  }

  overflows
}
