// How continuation lines are worded, cut to fit and placed in their slots. Which rooms get one, and
// which page it names, is decided in filling.stet.
part of layout

// The text is the whole line, or that with a cut before its closing bracket that spares the page's
// number. It's only worded another way if there's no room for even that much.
spec fn is_wording(text: Str, way: Str, continuation: Continuation, name: Str) -> Bool {
  opening = "({way} page {continuation.page}"
  if continuation.slot.width() <= opening.size { return text == "{way} p. {continuation.page}" }
  text.size > opening.size
    and text[text.size - 1] == ')'
    and "{opening}: {name}".bytes.starts_with(text.bytes[..text.size - 1])
}

spec fn is_line(mark: Mark, way: Str, continuation: Continuation?, name: Str) -> Bool {
  continuation is some(found)
    and found.slot.contains(mark.span)
    and mark.span.width() == unicode.display_width(mark.text)
    and is_wording(mark.text, way, found, name)
}

spec fn says_came_from(mark: Mark, continuation: Continuation?, name: Str) -> Bool {
  is_line(mark, "From", continuation, name)
}

spec fn says_goes_to(mark: Mark, continuation: Continuation?, name: Str) -> Bool {
  is_line(mark, "To", continuation, name)
}

fn came_from_mark(continuation: Continuation, name: Str) -> Mark {
  claim says_came_from(result, continuation, name)

  text = continuation_line("From", continuation, name)
  right = continuation.slot.left + unicode.display_width(text)
  Mark { span: Span { ..continuation.slot, right }, text, ink: :continuation }
}

fn goes_to_mark(continuation: Continuation, name: Str) -> Mark {
  claim says_goes_to(result, continuation, name)

  text = continuation_line("To", continuation, name)
  left = continuation.slot.right - unicode.display_width(text)
  Mark { span: Span { ..continuation.slot, left }, text, ink: :continuation }
}

// A line is cut from just before its closing bracket, but never into the page's number, since what
// was left could name another page.
fn continuation_line(way: Str, continuation: Continuation, name: Str) -> Text {
  claim is_wording(result, way, continuation, name)
  claim unicode.display_width(result) <= continuation.slot.width()

  // Nothing is cut from a line that has room.
  claim if "({way} page {continuation.page})".size + unicode.display_width(": {name}")
      <= continuation.slot.width() {
    result == "({way} page {continuation.page}: {name})"
  }

  opening = "({way} page {continuation.page}"
  spare = continuation.slot.width() - opening.size - 1
  label = ": {name}"
  line: Text = if unicode.display_width(label) <= spare {
    "{opening}{label})"
  } else if spare >= 0 {
    "{opening}{unicode.truncate(label, spare, ellipsis: "")})"
  } else {
    "{way} p. {continuation.page}"
  }

  if unicode.display_width(line) > continuation.slot.width() {
    panic("the shortest wording fits the narrowest slot, for any page")
  }

  line
}
