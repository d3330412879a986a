# Reviews

## 2027-01-07, at f485456

I ran the built program on a terminal, and tried:
- 3,000 random issues, most with random keys, reading each export back for lost or repeated words,
  stranded headings and wrong continuation lines. None failed or panicked.
- Text that resembles headings and lists, odd Unicode, pasted notices, and file names that are long,
  have line breaks or aren't UTF-8.
- Signals and a closed terminal just after a change, a second copy of the program, a renamed folder,
  links, tiny screens, and an article or issue.json that's cut short or replaced.
- Size. End, while sizing a frame, took 0.5 s with 24 articles in columns, and 13 s with 250,000 words.

### Bugs

**1. A number that ends in "." or ")" doesn't count as a heading's text, even if it's no item's number.**
NOTES.md says that a heading's text starts at its first word with a letter or a digit, other than an
item's number, and README.md gives an item's number one to three digits. This goes wrong in two ways.

*An article that fits is left out whole.* raffle.txt has "# Winning tickets", a blank line, the twelve
lines "- 1040." to "- 1051.", a blank line and "Collect your prize." It has three linked frames on
page 1, one in each column, rows 1 to 10.
- Right: the heading and eight tickets in the first frame, and the rest in the second, as happens
  without the full stops.
- Seen: the page is blank, and the export says "raffle.txt: 29 words left out". It's the same with
  rows 1 to 15. A list of dates such as "- 01.02." does it too.

*A heading ends a frame with none of its text,* against rule 2. The article is
`Intro.\n\n# Call us\n-------\n\n555-0142.\n`. It has a frame in column 1, rows 1 to 5, linked to one in
column 2, rows 1 to 10.
- Right: the heading moves to the second frame with the number, as happens without the full stop.
- Seen: the first frame ends with "Call us", its rule and the dashes, and "555-0142." is alone in the
  second. "(555-0142)" and "$25." do the same.

**2. Minor: the status line says that a saved layout isn't saved.** Rename the open folder, press `p`
and `q`, and give the folder its name back.
- Right: once the save has worked, nothing says that it hasn't.
- Seen: NOT SAVED goes, but "The layout isn't saved. Ctrl-C leaves anyway, and prints it." stays until
  the next key.

### For the owner to decide

I saw each of these. They're written down as limits or follow from the rules, but could hurt a user.

- **Should leaving keep your layout if issue.json was replaced?** Make a change, let it save, replace
  issue.json, and press `q`. Your layout is gone, with no copy and no message.
- **Should two stories be able to have the same lines?** library-news-march.txt and
  library-news-april.txt both get "(To page 2: LIBRARY-NEW)" and "(From page 1: LIBRARY-N)" in one
  column, with no warning. Beside a notice, "From p. 12" has no name at all.
- **Should an empty article get a warning?** If a file is cut to nothing, the next start says only "Took
  up the edits", and replaces the copy in issue.json, with no undo. The top line says "Every word
  fits", and the export has a blank frame.
- **Should a `#` in ordinary text be dropped?** "Flat" wrapped before "# 4, Alder Street, by" makes that
  line a heading. A press release's closing "# # #" prints as "# #", with a rule if a contact follows.
- **Should an address keep its lines?** Three lines print as "Rosa Delgado 12 Alder Street 555-0142".
  Items that start with "–", as a word processor may write them, run together too.
- **Should Chinese and Japanese run from column to column?** A paragraph of 180 characters overflows
  an empty frame of three columns and ten rows, since one column has to hold all of it.
- **Should an article be allowed to be a link to export/issue.txt?** It can be placed, and `e` then
  overwrites its text, against rule 6. A link the other way is refused.

## 2027-01-07, at 1b265ff

The code is as it was in the review above, so that one's bugs and questions stand. I ran the built
program on a terminal, and tried what it hadn't:
- 600 random sessions with odd Unicode in articles and notices. Each export was the same after a
  restart, and in the 200 that were then undone, it was the same as at the start. None panicked.
- Ctrl-Z, function and control keys, a paste onto the page, and saving while a key repeats or a dialog
  is open.
- Ways of naming the folder, punctuation in file names, files in UTF-16 or Windows-1252, a renamed
  article, and an issue.json that names files outside the folder, which aren't read.
- A notice over or beside a headline, the cursor on wide characters, and 24 articles in the sidebar.
- Size: 5,000 files, 336 notices, a paste of 1 MB, a word of 5 MB, and `t` on a chain of 300 frames that
  can't hold its one word. None took 2 s.

### Bugs

I found none in how the text is set, and two minor ones elsewhere.

**1. Minor: a change made just before Ctrl-Z isn't saved while the program is suspended.** Open the
sample from a shell, press `p`, and press Ctrl-Z 0.3 s later.
- Right: issue.json has three pages. NOTES.md says that the layout is saved within half a second of a
  change, or else the screen says so.
- Seen: it still has two pages 10 s later, with no warning. After `kill -9 %1`, the issue opens without
  the new page. `fg`, or closing the terminal, does save it.

**2. Minor: a folder's path is refused if it ends in "/.".** Run `tmp/main sample/.`, or `tmp/main ./.`
from inside an issue.
- Right: the issue opens, as it does with `.`, `sample/` and `sample/./`.
- Seen: it exits with 1, and says `can't open the folder: "(an invalid path, such as one with a name
  that's empty, . or .., or contains a slash)": the path or the operation is invalid`.

### For the owner to decide

I saw each of these. They follow from the rules, but could hurt a user.

- **Should a renamed file keep its frames?** Renaming is the only way to change the name in a
  continuation line. Rename the sample's crossing.txt to school.txt, draw a frame for that, and export.
  The story is printed twice, once from the old copy. The top line says "Every word fits", and the only
  hint is "Can't read crossing.txt."
- **Should `e` end what can be redone?** Press `p` three times and `u` three times, correct garden.txt,
  and press `e`. `U` then says "There's nothing to redo", though you made no change to the layout.
- **Should one long word stop the text beside a notice?** A notice leaves 12 cells of a column's 20 rows.
  "Come to the neighborhood, and bring a friend." prints "Come to the", leaves 19 rows blank, and counts
  the rest as overflow, since "neighborhood," takes 13 cells. Nothing says which word is the cause.
- **Should a long notice start wider?** On a blank page, a new notice of 231 words is refused with
  "There's no room here for all of the notice's text", since it's only tried one column wide. It fits
  across the page. The way round is to place a short one, widen it and reword it.
- **Should leaving write issue.json if it has gone?** Make a change, let it save, delete issue.json, and
  press `e` and `q`. The folder is left with no layout, and there's no message. This is the first
  question of the review above, but here there's no other layout to protect.

## Since those reviews

Their bugs are fixed, apart from the first review's bug 2, the status line that outlasts a failed save.
The owner has settled their questions. An export is refused if an article is a link to it, and leaving
writes issue.json if it has gone. The rest stay as the program behaved then.
