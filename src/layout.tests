import random
import ./issue { Article }
import ./helpers/manuscript { made_up_file }
import ./helpers/proofreader { proofread }
import ./helpers/random_issues { random_issue }
import ./helpers/typesetter

test "the printed pages keep every rule" (seed: u64) {
  var rng = random.new(seed)
  _ = proofread(random_issue(edit rng))
}

test "the printed pages keep every rule when most frames are too short for some text" (seed: u64) {
  var rng = random.new(seed)
  _ = proofread(random_issue(edit rng, tallest: 3))
}

test "the printed pages keep every rule when most articles end in a frame" (seed: u64) {
  var rng = random.new(seed)
  _ = proofread(random_issue(edit rng, tallest: 8, most_words: 40))
}

test "the printed pages keep every rule whatever the files are called" (seed: u64) {
  var rng = random.new(seed)
  files = [made_up_file(edit rng, "a"), made_up_file(edit rng, "b")]
  _ = proofread(random_issue(edit rng, tallest: 8, files: files))
}

test "nothing overflows once the chain has a blank page to go on to" (seed: u64) {
  var rng = random.new(seed), issue = random_issue(edit rng)
  story = issue.stories[issue.story_of("a.txt") else panic("it was loaded")]
  var last = story.frame_areas().last() else return
  for page in 4..=8 {
    whole_page = Area { page, left: 0, right: 78, top: 0, bottom: 58 }
    issue.insert_page_after(page - 1)
    issue.add_frame(whole_page)
    issue.link(last, whole_page)
    last = whole_page
  }

  expect Layout(issue).overflows().all(overflow => overflow.file != "a.txt")
}

// These join their neighbors, or change how wide those are.
const joiners = "a #1\u{301}\u{200d}\u{fe0f}\u{fe0e}\u{20e3}\u{600}\u{d4e}\u{1f3fd}👨❤🇫क\u{94d}\u{93f}日\u{1100}\u{1161}"

test "a line is cut as the model's is at every width, whatever joins in the name" (seed: u64) {
  var rng = random.new(seed), file = Text()
  chars = joiners.char_list()
  for _ in 0..rng.below(20) { file.push_char(chars[rng.below(chars.size)]) }
  file.add(".txt")
  (way, page) = (["From", "To"][rng.below(2)], [1, 12, 123, 9999][rng.below(4)])
  for width in 12..=40 {
    continuation = Continuation { slot: Span { row: 0, left: 0, right: width }, page }
    expect continuation_line(way, continuation, Article(file, "").name)
      == typesetter.continuation_line(way, page, file, width)
  }
}
