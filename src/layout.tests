import random
import ./helpers/manuscript { made_up_file }
import ./helpers/proofreader { proofread }
import ./helpers/random_issues { random_issue }

test "the printed pages keep every rule" (seed: u64) {
  var rng = random.new(seed)
  _ = proofread(random_issue(edit rng))
}

test "the printed pages keep every rule when most frames are too short for some text" (seed: u64) {
  var rng = random.new(seed)
  _ = proofread(random_issue(edit rng, tallest: 3))
}

test "the printed pages keep every rule when most articles end in a frame" (seed: u64) {
  var rng = random.new(seed)
  _ = proofread(random_issue(edit rng, tallest: 8, most_words: 40))
}

test "the printed pages keep every rule whatever the files are called" (seed: u64) {
  var rng = random.new(seed)
  files = [made_up_file(edit rng, "a"), made_up_file(edit rng, "b")]
  _ = proofread(random_issue(edit rng, tallest: 8, files: files))
}

test "nothing overflows once the chain has a blank page to go on to" (seed: u64) {
  var rng = random.new(seed), issue = random_issue(edit rng)
  story = issue.stories[issue.story_of("a.txt") else panic("it was loaded")]
  var last = story.frame_areas().last() else return
  for page in 4..=8 {
    whole_page = Area { page, left: 0, right: 78, top: 0, bottom: 58 }
    issue.insert_page_after(page - 1)
    issue.add_frame(whole_page)
    issue.link(last, whole_page)
    last = whole_page
  }

  expect Layout(issue).overflows().all(overflow => overflow.file != "a.txt")
}
