// An article's name. The tests of linking and breaking chains are in issue.tests.

test "an article's name is its file's, in capitals and without the last .txt" {
  expect name_of("garden.txt") == "GARDEN"
  expect name_of("Café 2.TXT") == "CAFÉ 2"
  expect name_of("fair.v2.txt") == "FAIR.V2"
  expect name_of("fair.txt.Txt") == "FAIR.TXT"
  expect name_of("Straße.txt") == "STRASSE"
  expect name_of("町内会のお知らせ.txt") == "町内会のお知らせ"

  // Only an issue.json that was written by hand could have this.
  expect name_of("fair.md") == "FAIR.MD"
}

test "a name has a mark for each control character, and none that sets the text's direction" {
  expect name_of("a{each("\n", "\r", "\t", "\x0c", "\x1b", "\u{2028}")}b.txt") == "A\u{fffd}B"
  expect name_of("\u{200e}a\u{202e}b.txt") == "AB"
}

test "no name can move a printer or a terminal" (file: Text) {
  expect not name_of(file).char_list().any(char => char.is_unsafe_to_print())
}
