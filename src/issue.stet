// An issue of the newsletter: its pages, and what's placed on them. No two frames overlap, and
// no two notices do, so each is known by its area.
part chains

import unicode
import ./characters { push_printable }
import ./grid { Area, Page, are_apart, column_step, column_width, max_pages }
import ./notice { Notice }
import ./words { Piece }

// Why a change wasn't made.
pub table Refusal   | message: Str {
  off_the_page      | "That would go off the page."
  off_the_columns   | "A frame has to sit on the columns."
  frame_in_the_way  | "Another frame is in the way."
  notice_in_the_way | "Another notice is in the way."
  notice_too_big    | "There's no room here for all of the notice's text."
  too_many_pages    | "There's no room in a continuation line for a higher page number."
  only_page         | "An issue needs at least one page."
  page_in_use       | "Only an empty page can be removed."
  same_chain        | "Those frames are in the same chain already."
  already_continues | "That frame continues another. Break its chain first."
  two_articles      | "Both chains have an article."
  end_of_chain      | "Nothing follows this frame."
}

pub type Issue {
  pub readonly page_count: Page = 1,
  pub readonly stories: List<Story> = [],
  pub readonly notices: List<Notice> = [],
}
  // Frames sit on the columns, on a page that the issue has.
  claim every story in @stories {
    every frame in story.frames { is_on_columns(frame.area) and frame.area.page <= @page_count }
  }
  claim every notice in @notices { notice.area.page <= @page_count }

  // No two frames share a cell, and no two notices do.
  claim every story in @stories { are_all_apart(story.frames) }
  claim every later in 0..@stories.size {
    every earlier in 0..later { keep_apart(@stories[earlier].frames, @stories[later].frames) }
  }
  claim every later in 0..@notices.size {
    every earlier in 0..later { are_apart(@notices[earlier].area, @notices[later].area) }
  }

  // An article is in the issue once.
  claim every later in 0..@stories.size {
    every earlier in 0..later { not tell_the_same(@stories[earlier], @stories[later]) }
  }

  // No change to the frames, the chains or the pages loses an article or alters its text.
  claim every method except [load, unload] {
    every story in old @stories {
      story.article is none or any kept in @stories { kept.article == story.article }
    }
  }

  // A frame only changes or goes when it's asked to, or when the pages are renumbered.
  claim every method except [
    reshape_frame,
    switch_columns,
    remove_frame,
    insert_page_after,
    remove_page,
  ] {
    every story in old @stories {
      every frame in story.frames {
        any kept in @stories { kept.frames.has(frame) }
      }
    }
  }

spec fn tell_the_same(a: Story, b: Story) -> Bool {
  a.article is some(article) and b.article is some(other) and article.file == other.file
}

pub spec fn are_all_apart(frames: [Frame]) -> Bool {
  every later in 0..frames.size {
    every earlier in 0..later { are_apart(frames[earlier].area, frames[later].area) }
  }
}

pub spec fn keep_apart(chain: [Frame], other: [Frame]) -> Bool {
  every frame in chain {
    every other_frame in other { are_apart(frame.area, other_frame.area) }
  }
}

pub fn is_on_columns(area: Area) -> Bool {
  claim result == (area.left is 0 | 27 | 54 and area.right is 24 | 51 | 78)

  area.left % column_step == 0 and area.right % column_step == column_width
}

pub fn Issue.new(page_count: Page = 1) -> Issue { Issue { page_count } }

pub fn Issue.frame_areas(self) -> List<Area> { @stories.flat_map(story => story.frame_areas()) }

// Says why a frame can't be at `area`. The frame that's `moving` there isn't in its own way.
fn Issue.frame_refusal(self, area: Area, moving: Area?) -> Refusal? {
  if area.page > @page_count { return :off_the_page }
  if not is_on_columns(area) { return :off_the_columns }
  is_taken = @stories.any(
    story => story.frames.any(frame => frame.area.overlaps(area) and frame.area != moving)
  )
  if is_taken { :frame_in_the_way } else { none }
}

// Adds an empty, wide frame, in a chain of its own.
pub fn Issue.add_frame(edit self, area: Area) {
  if @frame_refusal(area, none) is some(refusal) { fail refusal }
  @stories.push(Story { frames: [Frame { area }] })
}

// Each chain has the same frames in the same order, but for the one that was `was` and is `now`.
spec fn replaces(after: [Story], before: [Story], was: Frame, now: Frame) -> Bool {
  after.size == before.size and every index, story in before {
    after[index].frames.size == story.frames.size and every position, frame in story.frames {
      after[index].frames[position] == if frame == was { now } else { frame }
    }
  }
}

// Moves or resizes a frame. It keeps its place in its chain, and stays wide or in columns.
pub fn Issue.reshape_frame(edit self, frame: Area, area: Area) {
  spec was = (old self).frame_at(frame)
  claim if succeeds { replaces(@stories, old @stories, was, Frame { ..was, area }) }

  if @frame_refusal(area, frame) is some(refusal) { fail refusal }
  (story, position) = @locate(frame)
  @stories[story].frames[position].area = area
}

// Puts a wide frame in columns, or makes one that's in columns wide.
pub fn Issue.switch_columns(edit self, frame: Area) {
  spec was = (old self).frame_at(frame)
  claim replaces(@stories, old @stories, was, Frame { ..was, is_in_columns: not was.is_in_columns })

  (story, position) = @locate(frame)
  edit switched = @stories[story].frames[position]
  switched.is_in_columns = not switched.is_in_columns
}

// The chain closes up around the frame. An article stays in the issue even if it has no frames
// left.
pub fn Issue.remove_frame(edit self, frame: Area) {
  (story, position) = @locate(frame)
  @stories[story].frames.remove(position)
  @drop_empty_stories()
}

pub fn Issue.notice_at(self, area: Area) -> read Notice {
  @notices.first_where(notice => notice.area == area)
    else panic("callers only name notices that the issue has")
}

// Adds a notice, in place of the one at `replacing` if that's given. It can go on top of any frame.
pub fn Issue.put_notice(edit self, take notice: Notice, replacing: Area? = none) {
  if notice.area.page > @page_count { fail Refusal.off_the_page }
  if @notices.any(other => other.area.overlaps(notice.area) and other.area != replacing) {
    fail Refusal.notice_in_the_way
  }

  if @notices.find_where(other => other.area == replacing) is some(index) {
    @notices[index] = notice
  } else {
    @notices.push(notice)
  }
}

pub fn Issue.remove_notice(edit self, area: Area) { @notices.retain(notice => notice.area != area) }

// Everything is where it was on its page, and the pages after `after` have moved by `change`.
spec fn is_renumbered(now: Issue, was: Issue, after: Int, change: Int) -> Bool {
  now.page_count == was.page_count + change
    and now.stories.size == was.stories.size
    and now.notices.size == was.notices.size
    and (every index, story in was.stories {
      now.stories[index].frames.size == story.frames.size
        and every position, frame in story.frames {
          stays_on_its_page(now.stories[index].frames[position].area, frame.area, after, change)
            and now.stories[index].frames[position].is_in_columns == frame.is_in_columns
        }
    })
    and (every index, notice in was.notices {
      stays_on_its_page(now.notices[index].area, notice.area, after, change)
    })
}

spec fn stays_on_its_page(now: Area, was: Area, after: Int, change: Int) -> Bool {
  (now.left, now.right, now.top, now.bottom) == (was.left, was.right, was.top, was.bottom)
    and now.page == was.page + if was.page > after { change } else { 0 }
}

pub fn Issue.insert_page_after(edit self, page: Page) {
  claim if succeeds { is_renumbered(self, old self, page, 1) }

  if @page_count == max_pages { fail Refusal.too_many_pages }
  @page_count += 1
  @stories = @stories.map(story => story.renumbered(page, 1))
  @notices = @notices.map(notice => notice.on_page(renumbered(notice.area, page, 1).page))
}

pub fn Issue.remove_page(edit self, page: Page) {
  require page <= @page_count
  claim if succeeds { is_renumbered(self, old self, page, -1) }

  if @page_count == 1 { fail Refusal.only_page }
  if @stories.any(story => story.frames.any(frame => frame.area.page == page)) {
    fail Refusal.page_in_use
  }

  if @notices.any(notice => notice.area.page == page) { fail Refusal.page_in_use }

  @page_count -= 1
  @stories = @stories.map(story => story.renumbered(page, -1))
  @notices = @notices.map(notice => notice.on_page(renumbered(notice.area, page, -1).page))
}

fn Story.renumbered(self, after: Page, change: Int) -> Story {
  frames = @frames.map(frame => Frame { ..frame, area: renumbered(frame.area, after, change) })
  Story { ..self, frames }
}

fn renumbered(area: Area, after: Page, change: Int) -> Area {
  if area.page > after { Area { ..area, page: area.page + change } } else { area }
}
