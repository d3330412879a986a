// Putting articles in the issue.
part of editor

// Pours an article into the chain of the frame at the cursor. If there's no frame there, this
// starts one at the end of the article's own chain.
pub fn Editor.place_article(edit self, take article: Article) {
  file = copy article.file
  if @selected is some(:frame(frame)) {
    return @change((edit issue) => {
      issue.load(article)
      issue.pour_into(file, frame)
    })
  }

  @draw_frame_and((edit issue, frame) => {
    issue.load(article)
    story = issue.story_of(file) else panic("it has just been loaded")
    if issue.stories[story].frames.last() is some(last) {
      issue.link(last, frame)
    } else {
      issue.pour_into(file, frame)
    }
  })
}

pub fn Editor.remove_article(edit self, file: Str) { @change((edit issue) => issue.unload(file)) }
