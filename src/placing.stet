// Putting articles in the issue, and linking the frames that they flow through.
part of editor

// Pours an article into the chain of the frame at the cursor. If there's no frame there, this
// starts one at the end of the article's own chain.
pub fn Editor.place_article(edit self, take article: Article) {
  if @selected is some(:notice(_)) { fail Hint.no_frame_selected }
  file = copy article.file
  if @selected is some(:frame(frame)) {
    return @change((edit issue) => {
      issue.load(article)
      issue.pour_into(file, frame)
    })
  }

  @draw_frame_and((edit issue, frame) => {
    issue.load(article)
    story = issue.story_of(file) else panic("it has just been loaded")
    if issue.stories[story].frames.last() is some(last) {
      issue.link(last.area, frame)
    } else {
      issue.pour_into(file, frame)
    }
  })
}

pub fn Editor.update_articles(edit self, articles: [Article]) {
  @change((edit issue) => for article in articles { issue.load(article) })
}

pub fn Editor.remove_article(edit self, file: Str) { @change((edit issue) => issue.unload(file)) }

// Starts to choose the frame that the selected one's text goes on to.
pub fn Editor.start_link(edit self) {
  some(:frame(frame)) = @selected else fail Hint.no_frame_selected
  @mode = :linking(frame)
}

// Links to the frame at the cursor, or to a new one if there's none there.
pub fn Editor.finish_link(edit self) {
  :linking(source) = @mode else return
  if @selected is some(:frame(next)) {
    @change((edit issue) => issue.link(source, next))
    @mode = :browsing
  } else {
    @draw_frame_and((edit issue, frame) => issue.link(source, frame))
  }
}

pub fn Editor.break_chain(edit self) {
  some(:frame(frame)) = @selected else fail Hint.no_frame_selected
  @change((edit issue) => issue.break_after(frame))
}
