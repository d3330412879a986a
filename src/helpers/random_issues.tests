// Makes up issues of three pages, with the articles a.txt and b.txt unless others are named.
import random
import ../grid { Area }
import ../issue { Article, Issue }
import ../notice { Notice }
import ./manuscript { made_up_article }

// Most of these are short, since that's where headings and continuation lines compete for room.
fn random_frame(edit rng: random.Rng, tallest: Int) -> Area {
  first = rng.below(3)
  last = first + rng.below(3 - first)
  top = rng.below(30)
  height = 1 + rng.below(if rng.below(2) == 0 { 5 } else { tallest })
  Area {
    page: 1 + rng.below(3),
    left: first * 27,
    right: last * 27 + 24,
    top,
    bottom: top + height,
  }
}

fn random_notice(edit rng: random.Rng) -> Notice? {
  left = rng.below(60)
  top = rng.below(40)
  right = min(left + 12 + rng.below(25), 78)
  area = Area { page: 1 + rng.below(3), left, right, top, bottom: top + 1 + rng.below(10) }
  word_count = rng.below(7)
  Notice.fit(made_up_article(edit rng, word_count), area)
}

// Half of these open with a headline, which may take several rows.
fn random_article(edit rng: random.Rng, most_words: Int) -> Text {
  word_count = rng.below(most_words)
  text = made_up_article(edit rng, word_count)
  if rng.below(2) == 0 { return text }
  headline = List.filled_by(rng.below(20), number => "h{number}xx ").join("")
  "# {headline}{text.trim_prefix("\u{feff}")}"
}

const usual_files: List<Text> = ["a.txt", "b.txt"]

pub fn random_issue(
  edit rng: random.Rng,
  tallest: Int = 20,
  most_words: Int = 250,
  files: [Text] = usual_files,
) -> Issue {
  var issue = Issue.new(3)
  thirds_in_columns = rng.below(4)
  for file in files {
    issue.load(Article(file, random_article(edit rng, most_words)))
    var previous: Area? = none
    for _ in 0..rng.below(14) {
      frame = random_frame(edit rng, tallest)
      issue.add_frame(frame) catch :frame_in_the_way { continue }
      if rng.below(3) < thirds_in_columns { issue.switch_columns(frame) }
      if previous is some(before) {
        issue.link(before, frame)
      } else {
        issue.pour_into(file, frame)
      }

      previous = frame
    }
  }

  for _ in 0..rng.below(10) {
    issue.put_notice(random_notice(edit rng) else continue) catch :notice_in_the_way { continue }
  }

  issue
}
