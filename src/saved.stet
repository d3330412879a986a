// An issue as it's saved. It holds a copy of each article, so it opens even if a file has gone.
import format { Flat }
import json { Json }
import ./grid { Area, Page }
import ./issue { Article, Issue, Refusal }
import ./notice { Notice }

data SavedIssue { pages: Page, stories: List<SavedStory>, notices: List<SavedNotice> }
data SavedStory { article: SavedArticle?, frames: List<SavedFrame> }
data SavedArticle { file: Text, text: Text }
data SavedNotice { text: Text, area: Area }

// A wide frame is saved as just its area, as every frame is in an older layout.
data SavedFrame { area: Flat<Area>, in_columns: Bool? }

SavedIssue is Json { is_saved = true }

pub data Damaged { reason: Text }

pub fn encode(issue: Issue) -> Text {
  stories = issue.stories.map(story => SavedStory {
    article: story.article.map(article => SavedArticle { file: article.file, text: article.text }),
    frames: story.frames.map(frame => SavedFrame {
      area: Flat(frame.area),
      in_columns: if frame.is_in_columns { true } else { none },
    }),
  })

  notices = issue.notices.map(notice => SavedNotice { text: notice.text, area: notice.area })
  json.pretty(json.encode(SavedIssue { pages: issue.page_count, stories, notices })) + "\n"
}

pub fn decode(bytes: [u8]) -> Issue {
  saved = json.decode_saved<SavedIssue>(bytes) catch e { fail Damaged { reason: "{e}" } }
  rebuild(saved) catch Refusal(refusal) { fail Damaged { reason: refusal.message } }
}

// This makes the same changes that the editor would, so a file can't get round any rule.
fn rebuild(saved: SavedIssue) -> Issue {
  var issue = Issue.new(saved.pages)
  for story in saved.stories {
    areas = story.frames.map(frame => frame.area.value)
    for position, frame in areas {
      issue.add_frame(frame)
      if story.frames[position].in_columns == true { issue.switch_columns(frame) }
      if position > 0 { issue.link(areas[position - 1], frame) }
    }

    SavedArticle { file, text } = story.article else continue
    if issue.story_of(file) is not none { fail Damaged { reason: "An article is in it twice." } }
    issue.load(Article(file, text))
    if areas.first() is some(frame) { issue.pour_into(file, frame) }
  }

  for SavedNotice { text, area } in saved.notices {
    issue.put_notice(Notice.fit(text, area) else fail Refusal.notice_too_big)
  }

  issue
}
