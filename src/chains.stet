// Articles, and the chains of frames that they flow through.
part of issue

// `file` is the name of the file that the text came from, and `name` is what continuation
// lines call the article.
pub type Article {
  pub readonly file: Text,
  pub readonly name: Text,
  pub readonly text: Text,
  pub readonly pieces: List<Piece>,
}

// Long words are split for the narrowest frame, so that they can be set in any.
pub fn Article.new(file: Str, text: Str) -> Article {
  Article { file, name: name_of(file), text, pieces: words.of_article(text, column_width) }
}

// Returns the name that's printed for the article in a file, such as GARDEN for garden.txt.
fn name_of(file: Str) -> Text {
  var printable = Text()
  for char in file.chars { push_printable(edit printable, char) }
  unicode.upper(printable).trim_suffix(".TXT")
}

// Text runs across the whole of a wide frame, and down each of the page's columns in turn in a
// frame that's in columns.
pub data Frame { area: Area, is_in_columns: Bool = false }

// A chain of frames in reading order, and its article. Either may be missing. Since a chain is a
// list, it can't loop or fork. The article is shared with the versions that are kept for undo.
pub data Story { article: Frozen<Article>? = none, frames: List<Frame> = [] }

pub fn Story.frame_areas(self) -> List<Area> { @frames.map(frame => frame.area) }

pub fn Story.pieces(self) -> [Piece] {
  if @article is some(article) { article.pieces } else { [] }
}

// Returns the story that a frame is in, and its position in the chain.
pub fn Issue.locate(self, frame: Area) -> (Size, Size) {
  // It's the one place where the issue has that frame.
  claim every index, story in @stories {
    every position, other in story.frames { (other.area == frame) == (result == (index, position)) }
  }

  claim result.0 < @stories.size and result.1 < @stories[result.0].frames.size

  for index, story in @stories {
    if story.frames.find_where(other => other.area == frame) is some(position) {
      return (index, position)
    }
  }

  panic("callers only name frames that the issue has")
}

pub fn Issue.frame_at(self, area: Area) -> Frame {
  (story, position) = @locate(area)
  @stories[story].frames[position]
}

pub fn Issue.articles(self) -> List<Frozen<Article>> { @stories.filter_map(story => story.article) }

pub fn Issue.story_of(self, file: Str) -> Size? {
  @stories.find_where(story => story.article is some(article) and article.file == file)
}

fn Issue.drop_empty_stories(edit self) {
  @stories.retain(story => story.article is not none or not story.frames.is_empty())
}

// Puts the chain that starts at `next` straight after `frame`, ahead of any frames that follow it.
pub fn Issue.link(edit self, frame: Area, next: Area) {
  (story, position) = @locate(frame)
  (other, next_position) = @locate(next)
  if story == other { fail Refusal.same_chain }
  if @stories[story].article is not none and @stories[other].article is not none {
    fail Refusal.two_articles
  }

  if next_position > 0 { fail Refusal.already_continues }

  Story { article, frames } = replace(edit @stories[other], Story {})
  edit joined = @stories[story]
  joined.frames = joined.frames[..position + 1] + frames + joined.frames[position + 1..]
  if article is not none { joined.article = article }
  @drop_empty_stories()
}

// The frames after this one become an empty chain of their own.
pub fn Issue.break_after(edit self, frame: Area) {
  (story, position) = @locate(frame)
  if position + 1 == @stories[story].frames.size { fail Refusal.end_of_chain }
  frames = @stories[story].frames.split_off(position + 1)
  @stories.push(Story { frames })
}

spec fn keeps_other_articles(before: [Story], after: [Story], file: Str) -> Bool {
  every story in before {
    if story.article is some(article) and article.file != file {
      any kept in after { kept.article == story.article }
    }
  }
}

// Adds an article with no frames, or replaces the text of the one that came from the same file.
pub fn Issue.load(edit self, take article: Article) {
  claim any story in @stories {
    story.article is some(loaded) and loaded.value == old article
  }

  claim keeps_other_articles(old @stories, @stories, (old article).file)

  if @story_of(article.file) is some(story) {
    @stories[story].article = Frozen.of(article)
  } else {
    @stories.push(Story { article: Frozen.of(article) })
  }
}

// Moves a loaded article to this frame's chain. One that was there stays in the issue, with no
// frames, so that its words are counted as overflow and don't just vanish.
pub fn Issue.pour_into(edit self, file: Str, frame: Area) {
  source = @story_of(file) else panic("callers load an article first")
  (target, _) = @locate(frame)
  article = @stories[source].article.take()
  displaced = replace(edit @stories[target].article, article)
  @stories.push(Story { article: displaced })
  @drop_empty_stories()
}

// Takes an article out of the issue. Its frames stay, empty.
pub fn Issue.unload(edit self, file: Str) {
  claim every story in @stories {
    if story.article is some(article) { article.file != file }
  }

  claim keeps_other_articles(old @stories, @stories, file)

  story = @story_of(file) else return
  @stories[story].article = none
  @drop_empty_stories()
}
