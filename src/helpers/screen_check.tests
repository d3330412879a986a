// Checks all that the screen shows against what the proofreader finds on the printed pages.
import ../app { App }
import ../editor { Editor }
import ../printing
import ./proofreader { Cells, Finding, cells_of, proofread }
import ./session { render }

// Proofreads the issue, and compares the screen with what that finds.
pub fn expect_screen_matches_print(edit app: App) {
  findings = proofread(app.editor.issue())
  screen = render(edit app, "", (150, 63)).text().lines().map(line => cells_of(line, 150))
  expect_page_matches_print(screen, app.editor)
  expect_right_corners(screen, app.editor, findings)
  expect_right_numbers(screen, app.editor)
  expect_right_warning(screen[0].join(""), findings)
  expect_right_list(screen, findings)
}

// The page on the screen has to have every character of the printed one, in the same place, and
// no other text in its frames.
fn expect_page_matches_print(screen: [Cells], editor: Editor) {
  sheets = printing.issue_text(editor.layout).split('\x0c').map(sheet => "{sheet}")
  for row, line in sheets[editor.cursor.page - 1].lines() {
    frames = editor.issue()
      .frame_areas()
      .filter(frame => frame.page == editor.cursor.page and frame.top <= row < frame.bottom)
    for across, cell in cells_of(line, 78) {
      if cell != " " or frames.any(frame => frame.left <= across < frame.right) {
        expect screen[row + 1][across + 1] == cell
      }
    }
  }
}

fn Editor.has_notice_at(self, row: Int, across: Int) -> Bool {
  @issue().notices.any(
    notice => notice.area.page == @cursor.page
      and notice.area.top <= row < notice.area.bottom
      and notice.area.left <= across < notice.area.right
  )
}

// At a frame's bottom right, "»" means that another follows, and "+" that words are left over.
fn expect_right_corners(screen: [Cells], editor: Editor, findings: [Finding]) {
  for story in editor.issue().stories {
    overflows = findings.any(found => found.file == story.article?.file and found.missing > 0)
    for position, frame in story.frame_areas() {
      is_hidden = editor.has_notice_at(frame.bottom - 1, frame.right)
      if frame.page != editor.cursor.page or is_hidden { continue }
      corner = screen[frame.bottom][frame.right + 1]
      is_last = position == story.frames.size - 1
      expect (corner == "»") == not is_last
      expect (corner == "+") == (is_last and overflows)
    }
  }
}

// A frame in a chain has its number down its left edge, if it's tall enough.
fn expect_right_numbers(screen: [Cells], editor: Editor) {
  for story in editor.issue().stories.filter(linked => linked.frames.size > 1) {
    for position, frame in story.frame_areas() {
      digits = cells_of("{position + 1}", "{position + 1}".size)
      if frame.page != editor.cursor.page or digits.size > frame.height() { continue }
      for offset, digit in digits {
        row = frame.top + offset
        expect screen[row + 1][frame.left] == digit or editor.has_notice_at(row, frame.left - 1)
      }
    }
  }
}

fn expect_right_warning(title: Str, findings: [Finding]) {
  missing = findings.sum(found => found.missing)
  files = findings.filter(found => found.missing > 0).map(found => "{found.file} {found.missing}")
  warning = "OVERFLOW: {missing.with_noun("word", "words")} ({files.join(", ")})"
  expect if missing > 0 { title.contains(warning) } else { not title.contains("OVERFLOW") }
  expect title.contains("Every word fits.") == (missing == 0 and not findings.is_empty())
}

// The list beside the page has a line with each article's file, and one that says where it is.
fn expect_right_list(screen: [Cells], findings: [Finding]) {
  lines = screen.map(cells => "{cells[81..].join("").replace("│", "").trim()}")
  for Finding { file, pages, missing, .. } in findings {
    over: Text = if missing > 0 { "{missing.with_noun("word", "words")} over, " } else { "" }
    numbers = pages.map(page => "{page}").join(", ")
    place: Text = match pages.size {
      0 => "not on a page"
      1 => "page {numbers}"
      else => "pages {numbers}"
    }

    expect lines.find(file) is some(row) and lines[row + 1] == over + place
  }
}
