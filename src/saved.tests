import random
import ./helpers/random_issues { random_issue }

const example = """
  \{"pages":2,"stories":[
    \{"article":\{"file":"a.txt","text":"# Hi\\nthere"},"frames":[
      \{"page":2,"left":0,"right":24,"top":0,"bottom":9},
      \{"page":1,"left":27,"right":78,"top":0,"bottom":5}]},
    \{"frames":[\{"page":1,"left":27,"right":51,"top":5,"bottom":8}]},
    \{"article":\{"file":"b.txt","text":"Later"},"frames":[]}],
  "notices":[\{"text":"Lost cat","area":\{"page":2,"left":3,"right":20,"top":1,"bottom":7}}]}
  """

test "an issue is written as it was read" {
  issue = decode(example)
  expect issue.stories.map(story => story.frames.size) == [2, 1, 0]
  expect encode(issue) == json.pretty(json.encode(json.decode<SavedIssue>(example))) + "\n"
}

test "an older layout's frames are wide, and only a frame in columns is saved differently" {
  var issue = decode(example)
  expect issue.frame_areas().all(frame => not issue.frame_at(frame).is_in_columns)
  expect not encode(issue).contains("in_columns")

  issue.switch_columns(issue.frame_areas()[1])
  expect issue == decode(example.replace(`"bottom":5`, `"bottom":5,"in_columns":true`))
  expect decode(encode(issue)) == issue
}

test "a file that breaks a rule is refused" {
  (good, bad) = each(
    (`"pages":2`, `"pages":1`),
    (`"pages":2`, `"pages":10000`),
    (`"right":24`, `"right":25`),
    (`"bottom":9`, `"bottom":59`),
    (`"bottom":9`, `"bottom":0`),
    (`"top":5`, `"top":4`),
    (`"right":20`, `"right":5`),
    (`"bottom":9`, `"bottom":9,"in_columns":3`),
    (`"bottom":9`, `"bottom":9,"later":1`),
    ("b.txt", "a.txt"),
    (`"notices"`, `"later":1,"notices"`),
  )
  expect decode(example.replace(good, bad)) fails Damaged { .. }
}

test "any issue is read back as it was" (seed: u64) {
  var rng = random.new(seed)
  issue = random_issue(edit rng)
  expect decode(encode(issue)) == issue
}
