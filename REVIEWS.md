# Reviews

## 2027-01-07, at f485456

I ran the built program on a terminal, and tried:
- 3,000 random issues, most with random keys, reading each export back for lost or repeated words,
  stranded headings and wrong continuation lines. None failed or panicked.
- Text that resembles headings and lists, odd Unicode, pasted notices, and file names that are long,
  have line breaks or aren't UTF-8.
- Signals and a closed terminal just after a change, a second copy of the program, a renamed folder,
  links, tiny screens, and an article or issue.json that's cut short or replaced.
- Size. End, while sizing a frame, took 0.5 s with 24 articles in columns, and 13 s with 250,000 words.

### Bugs

**1. A number that ends in "." or ")" doesn't count as a heading's text, even if it's no item's number.**
NOTES.md says that a heading's text starts at its first word with a letter or a digit, other than an
item's number, and README.md gives an item's number one to three digits. This goes wrong in two ways.

*An article that fits is left out whole.* raffle.txt has "# Winning tickets", a blank line, the twelve
lines "- 1040." to "- 1051.", a blank line and "Collect your prize." It has three linked frames on
page 1, one in each column, rows 1 to 10.
- Right: the heading and eight tickets in the first frame, and the rest in the second, as happens
  without the full stops.
- Seen: the page is blank, and the export says "raffle.txt: 29 words left out". It's the same with
  rows 1 to 15. A list of dates such as "- 01.02." does it too.

*A heading ends a frame with none of its text,* against rule 2. The article is
`Intro.\n\n# Call us\n-------\n\n555-0142.\n`. It has a frame in column 1, rows 1 to 5, linked to one in
column 2, rows 1 to 10.
- Right: the heading moves to the second frame with the number, as happens without the full stop.
- Seen: the first frame ends with "Call us", its rule and the dashes, and "555-0142." is alone in the
  second. "(555-0142)" and "$25." do the same.

**2. Minor: the status line says that a saved layout isn't saved.** Rename the open folder, press `p`
and `q`, and give the folder its name back.
- Right: once the save has worked, nothing says that it hasn't.
- Seen: NOT SAVED goes, but "The layout isn't saved. Ctrl-C leaves anyway, and prints it." stays until
  the next key.

### For the owner to decide

I saw each of these. They're written down as limits or follow from the rules, but could hurt a user.

- **Should leaving keep your layout if issue.json was replaced?** Make a change, let it save, replace
  issue.json, and press `q`. Your layout is gone, with no copy and no message.
- **Should two stories be able to have the same lines?** library-news-march.txt and
  library-news-april.txt both get "(To page 2: LIBRARY-NEW)" and "(From page 1: LIBRARY-N)" in one
  column, with no warning. Beside a notice, "From p. 12" has no name at all.
- **Should an empty article get a warning?** If a file is cut to nothing, the next start says only "Took
  up the edits", and replaces the copy in issue.json, with no undo. The top line says "Every word
  fits", and the export has a blank frame.
- **Should a `#` in ordinary text be dropped?** "Flat" wrapped before "# 4, Alder Street, by" makes that
  line a heading. A press release's closing "# # #" prints as "# #", with a rule if a contact follows.
- **Should an address keep its lines?** Three lines print as "Rosa Delgado 12 Alder Street 555-0142".
  Items that start with "–", as a word processor may write them, run together too.
- **Should Chinese and Japanese run from column to column?** A paragraph of 180 characters overflows
  an empty frame of three columns and ten rows, since one column has to hold all of it.
- **Should an article be allowed to be a link to export/issue.txt?** It can be placed, and `e` then
  overwrites its text, against rule 6. A link the other way is refused.
