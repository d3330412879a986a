// `c`, which puts a frame in columns, and `t`, which fits a frame to its text.
import io
import random
import ./app { App }
import ./editor { Editor }
import ./folder { Home }
import ./grid { Area }
import ./issue { Issue }
import ./layout { Layout }
import ./helpers/articles { headline, headline_and_items, items }
import ./helpers/building { at, in_columns, issue_with }
import ./helpers/keyboard { add_lost_cat, back_tab, down, enter, escape, home, right }
import ./helpers/printout { overflow, row, rows_of, rule }
import ./helpers/proofreader { proofread }
import ./helpers/random_issues { random_issue }
import ./helpers/session { after, expect_is_saved, first_frame, june_folder, new_app, press }

with Fs, Disk, FileInfo, FileControl = june_folder()

// The first frame is selected.
fn app_in_columns(chain: [Area]) -> App {
  io.save("june/fair.txt", headline_and_items)
  App(in_columns(headline_and_items, chain), Home("june"))
}

fn app_with_wide_frame() -> App {
  App(issue_with(headline_and_items, [at((1, 3), (1, 20))]), Home("june"))
}

const level_rows: List<Text> = [
  headline,
  rule(78),
  row("- cakes", "- games", "- ponies"),
  row("- plants", "- music"),
  row("- books", "- raffle"),
]

test "c puts a frame in columns and makes it wide again, each as a step to undo" {
  var app = new_app()
  (wide, divided) =
    ("Empty frame: 2 columns, rows 1-10", "Empty frame in columns: 2 columns, rows 1-10")
  expect press(edit app, "f" + right + enter)[22] == wide
  expect press(edit app, "c")[22] == divided
  expect press(edit app, "c")[22] == wide
  expect press(edit app, "u")[22] == divided
  expect press(edit app, "u")[22] == wide
  expect press(edit app, "U")[22] == divided
  expect press(edit app, "a" + enter + "lp" + enter + enter)[22]
    == "Frame 2 of 2 for fair.txt: 1 column, rows 1-10"
  expect press(edit app, "\t")[22] == "Frame 1 of 2 in columns for fair.txt: 2 columns, rows 1-10"
}

test "c is a part of the drawing, moving or sizing that's under way" {
  expect after("fc" + escape).issue() == Issue.new()
  expect after("fc" + enter + "u").issue() == Issue.new()

  drawn = "p[f" + enter
  changed = drawn + each("m", "s") + "c" + down + "]"
  editor = after(changed + enter)
  expect editor.issue().frame_at(editor.issue().frame_areas()[0]).is_in_columns
  expect after(changed + escape).issue() == after(drawn).issue()
  expect after(changed + enter + "u").issue() == after(drawn).issue()
}

test "with no frame selected, c and t only say so" {
  typed = each("", add_lost_cat, "f" + enter + home + add_lost_cat + enter)
  editor = after(typed + each("c", "t"))
  expect editor.message == "Put the cursor on a frame first."
  expect editor.revision == after(typed).revision
}

test "c sets a story in level columns, and leaves its frame the size that it was" {
  var app = app_with_wide_frame()
  wide = rows_of(app.editor.issue())
  expect wide[2..] == items.lines().map(line => "{line}")

  screen = press(edit app, "c")
  expect rows_of(app.editor.issue()) == level_rows and screen[3].contains(level_rows[2])
  expect screen[20].starts_with("┗") and screen[22].ends_with("rows 1-20")
  _ = press(edit app, "u")
  expect rows_of(app.editor.issue()) == wide
  _ = press(edit app, "U")
  expect rows_of(app.editor.issue()) == level_rows
  expect_is_saved(edit app)
}

test "t grows a frame to hold its text, in columns or wide" {
  var app = app_in_columns([at((1, 3), (1, 3))])
  expect press(edit app, "")[0].contains("OVERFLOW: 8 words")
  expect press(edit app, "t")[0].contains("Every word fits.")
  expect app.editor.issue().frame_areas() == [at((1, 3), (1, 5))]
    and rows_of(app.editor.issue()) == level_rows
  expect press(edit app, "ct")[22] == "Frame for fair.txt: 3 columns, rows 1-9"
}

test "t on a frame that fits already is no change" {
  var app = app_in_columns([at((1, 3), (1, 5))])
  _ = press(edit app, "t")
  expect app.editor.message.is_empty() and not app.needs_saving()
  expect press(edit app, "u")[22] == "There's nothing to undo."
}

test "t grows a frame under a notice" {
  var app = app_in_columns([at((1, 1), (1, 4))])
  _ = press(edit app, down.repeat(4) + add_lost_cat + enter + home + "t")
  expect app.editor.issue().frame_areas() == [at((1, 1), (1, 13))]
    and overflow(app.editor.layout) == 0
}

test "t leaves the later frames linked and empty" {
  chain = [at((1, 2), (1, 4)), at((1, 2), (1, 10), page: 2)]
  var app = app_in_columns(chain)
  before = copy app.editor.issue()
  _ = press(edit app, "t")
  expect app.editor.issue().stories.map(story => story.frame_areas())
    == [[at((1, 2), (1, 6)), chain[1]]]
  expect rows_of(app.editor.issue(), 2) == []
    and rows_of(app.editor.issue())[2..] == [
      row("- cakes", "- music"),
      row("- plants", "- raffle"),
      row("- books", "- ponies"),
      row("- games"),
    ]

  expect press(edit app, "]t")[22] == "The article ends in an earlier frame."
  _ = press(edit app, "u")
  expect app.editor.issue() == before
}

fn expect_fit_is_refused(take issue: Issue, reason: Str) {
  var app = App(issue, Home("june"))
  _ = press(edit app, "\t" + back_tab)
  expect press(edit app, "t")[22] == reason
  expect app.editor.issue() == issue and not app.needs_saving()
  expect press(edit app, "u")[22] == "There's nothing to undo."
}

test "if no height will do, t says why and changes nothing" {
  var blocked = in_columns(headline_and_items, [at((1, 3), (1, 3))])
  blocked.add_frame(at((2, 2), (5, 58)))
  expect_fit_is_refused(blocked, "Another frame is in the way.")
  expect_fit_is_refused(
    in_columns(headline_and_items, [at((1, 3), (55, 56))]),
    "The article wouldn't end here even at the foot of the page.",
  )

  expect_fit_is_refused(in_columns("", [first_frame]), "This frame's article has no words to fit.")
  expect_fit_is_refused(after("f" + enter).issue(), "This frame has no article to fit.")
}

test "t is a part of the sizing that's under way" {
  var app = app_with_wide_frame()
  before = copy app.editor.issue()
  expect press(edit app, "sct")[22] == "Frame in columns for fair.txt: 3 columns, rows 1-5"
  expect press(edit app, escape)[22] == "Frame for fair.txt: 3 columns, rows 1-20"
  expect press(edit app, "sct" + down + enter)[22].ends_with("rows 1-6")
  _ = press(edit app, "u")
  expect app.editor.issue() == before
}

// Whether the last word of the frame's article is printed in it.
fn ends_article(issue: Issue, frame: Area) -> Bool {
  (index, position) = issue.locate(frame)
  setting = Layout(issue).settings[index]
  last = setting.flow.portions.last() else return false
  last.end() == issue.stories[index].pieces().size and setting.rooms[last.room].frame == position
}

test "t finds the least height at which the article ends in a frame, if there's one" (seed: u64) {
  set_time_limit(120s)
  var rng = random.new(seed)
  issue = random_issue(edit rng, tallest: 6, most_words: 80)
  var editor = Editor(issue)
  for _ in 0..=rng.below(9) { editor.select_next(1) }
  some(:frame(frame)) = editor.selected else return
  editor.attempt((edit current) => current.fit_selected())

  for bottom in frame.top + 1..=58 {
    var resized = copy issue
    fitted = Area { ..frame, bottom }
    resized.reshape_frame(frame, fitted) catch :frame_in_the_way { break }
    if ends_article(resized, fitted) {
      expect editor.issue() == resized and editor.selected == :frame(fitted)
      expect editor.message.is_empty()
      expect proofread(resized).any(found => found.ends_in is some(area) and area.overlaps(fitted))
      return
    }
  }

  expect editor.issue() == issue and not editor.message.is_empty()
}
