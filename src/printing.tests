import ./grid { Area }
import ./issue { Article, Issue }
import ./helpers/articles { fair_with_races }
import ./helpers/building { at, issue_with, notice_of }
import ./helpers/printout { overflow, row, rows_of, rule }

// The top rows of a page's first column.
fn column(page: Page, rows: Int) -> Area { at((1, 1), (1, rows), page) }

test "every page has sixty lines, and its number at the foot" {
  blank = "\n".repeat(59) + " ".repeat(36)
  expect issue_text(Layout(Issue.new(2))) == "{blank}- 1 -\n\x0c{blank}- 2 -\n"
}

test "text and a heading's rule step around a notice" {
  var issue = issue_with(fair_with_races, [Area { ..column(1, 9), right: 51 }])
  issue.put_notice(notice_of("Lost cat", Area { page: 1, left: 19, right: 32, top: 1, bottom: 2 }))
  expect rows_of(issue) == [
    "Street fair",
    "================== +-----------+ ==================",
    "The fair returns   | Lost cat  | to Elm Street on",
    "Saturday, with a   +-----------+ band, a pie stall",
    "and races for the children.",
  ]
}

test "a heading doesn't end a frame with only a number, a dash or an ornament below it" {
  text = each(
    "1. https://example.org/neighborhood/garden",
    "- \n- bikes",
    "•\n\nbikes",
    "------\n\nbikes",
    "\u{2800}\n\nbikes",
  )

  issue = issue_with("Intro.\n# Wanted\n{text}\n\nAsk Rosa.", [column(1, 6), column(2, 9)])
  expect rows_of(issue) == ["Intro.", "", "", "", "", "       (To page 2: FAIR)"]
  expect rows_of(issue, 2)[..2] == ["(From page 1: FAIR)", "Wanted"]
}

test "a list of numbers with full stops is a heading's text" {
  first = each(1040, 104)
  tickets = List.filled_by(12, index => "- {first + index}.")
  text = "# Winning tickets\n\n{tickets.join("\n")}\n\nCollect your prize.\n"
  issue = issue_with(text, [1, 2, 3].map(across => at((across, across), (1, 10))))
  expect overflow(Layout(issue)) == 0
  expect rows_of(issue)
    == [
      row("Winning tickets", tickets[8]),
      row(rule(24), tickets[9]),
      row(tickets[0], tickets[10]),
      row(tickets[1], tickets[11]),
      row(tickets[2]),
      row(tickets[3], "Collect your prize."),
    ] + tickets[4..8]
}

test "a heading moves on with a number that's its text, and with one that could be an item's" {
  (lead_in, text) =
    each(("-------", "555-0142."), ("-------", "$25."), ("-------", "(12)"), ("1.", "Ring twice."))
  frames = [at((1, 1), (1, 5)), at((2, 2), (1, 10))]
  expect rows_of(issue_with("Intro.\n\n# Call us\n{lead_in}\n\n{text}\n", frames))
    == [row("Intro.", "Call us"), row("", rule(24)), row("", lead_in), "", row("", text)]
}

test "the items of a numbered list start lines, but a wrapped sentence runs on" {
  steps: List<Text> = ["Steps:", "1. Mix", "2. Bake", "3) Eat"]
  expect rows_of(issue_with(steps.join("\n"), [column(1, 12)])) == steps
  expect rows_of(issue_with("The fair is on May\n10. Bring a chair.", [column(1, 12)]))
    == ["The fair is on May 10.", "Bring a chair."]
}

test "an item's number stays in the frame of its first word" {
  frames = [column(1, 2), Area { ..column(1, 15), top: 5 }]
  rows = rows_of(issue_with("Steps:\n1. https://example.org/a/very/long/address", frames))
  expect rows[..2] == ["Steps:", ""]
  expect rows[5..] == ["1.", "https://example.org/a/ve", "ry/long/address"]
}

test "only an item's own bullet or number has to move on with the word after it" {
  (start, is_item) = each(("Go -", false), ("-", true), ("2.", true), ("٢.", false))
  address = "example.org/garden/plans"
  rows = rows_of(issue_with("{start} {address}", [column(1, 1), at((2, 2), (1, 10))]))
  expect rows == if is_item { [row("", start), row("", address)] } else { [row(start, address)] }
}

test "a heading with no text after it is printed, and may end a frame" {
  expect rows_of(issue_with("Intro.\n# The end", [column(1, 3)])) == ["Intro.", "", "The end"]
}

test "text with no spaces is one word, which needs one frame that holds it" {
  text = "日本語".repeat(10)
  expect rows_of(issue_with(text, [column(1, 3)])).join("") == text
  linked = issue_with(text, [column(1, 2), Area { ..column(1, 4), top: 2 }])
  expect rows_of(linked, 2)[2] == "fair.txt: 1 word left out"
}

test "wide characters keep the columns straight" {
  var issue = issue_with("日本語 cafe\u{301}", [column(1, 2)])
  issue.put_notice(notice_of("", Area { page: 1, left: 27, right: 39, top: 0, bottom: 1 }))
  expect rows_of(issue)[..1] == ["日本語 cafe\u{301}{" ".repeat(16)}+----------+"]
}

test "words that don't fit are counted on a last sheet" {
  var issue = issue_with(fair_with_races, [column(1, 3)])
  issue.load(Article("note\x0c.txt", "Unplaced"))
  expect rows_of(issue, 2) == [
    "OVERFLOW: this issue isn't complete.",
    "",
    "fair.txt: 14 words left out",
    "note\u{fffd}.txt: 1 word left out",
  ]
}
