// An issue as it's saved. It holds a copy of each article, so it opens even if a file has gone.
import json { Json }
import ./grid { Area, Page }
import ./issue { Article, Issue, Refusal }
import ./notice { Notice }

data SavedIssue { pages: Page, stories: List<SavedStory>, notices: List<SavedNotice> }
data SavedStory { article: SavedArticle?, frames: List<Area> }
data SavedArticle { file: Text, text: Text }
data SavedNotice { text: Text, area: Area }

SavedIssue is Json { is_saved = true }

pub data Damaged { reason: Text }

pub fn encode(issue: Issue) -> Text {
  stories = issue.stories.map(story => SavedStory {
    article: story.article.map(article => SavedArticle { file: article.file, text: article.text }),
    frames: story.frames,
  })

  notices = issue.notices.map(notice => SavedNotice { text: notice.text, area: notice.area })
  json.pretty(json.encode(SavedIssue { pages: issue.page_count, stories, notices })) + "\n"
}

pub fn decode(bytes: [u8]) -> Issue {
  saved = json.decode_saved<SavedIssue>(bytes) catch e { fail Damaged { reason: "{e}" } }
  rebuild(saved) catch Refusal(refusal) { fail Damaged { reason: refusal.message } }
}

// This makes the same changes that the editor would, so a file can't get round any rule.
fn rebuild(saved: SavedIssue) -> Issue {
  var issue = Issue.new(saved.pages)
  for story in saved.stories {
    for position, frame in story.frames {
      issue.add_frame(frame)
      if position > 0 { issue.link(story.frames[position - 1], frame) }
    }

    SavedArticle { file, text } = story.article else continue
    if issue.story_of(file) is not none { fail Damaged { reason: "An article is in it twice." } }
    issue.load(Article(file, text))
    if story.frames.first() is some(frame) { issue.pour_into(file, frame) }
  }

  for SavedNotice { text, area } in saved.notices {
    issue.put_notice(Notice.fit(text, area) else fail Refusal.notice_too_big)
  }

  issue
}
