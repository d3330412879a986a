# Notes

## Open questions
- An article's file could be a link to issue.json, and then each save changes what it reads, against
  rule 6. Refusing the save would lose the layout, so it goes ahead. Should such a file be refused when
  it's placed?

## Rules that must always hold
1. Every word of an article appears once and in order, or is counted in a visible overflow warning.
   A frame in columns is read from its headline, and then down each column in turn.
2. A heading is never left alone at the bottom of a frame or a column, unless its article has no text
   after it. A headline always has text below it in its frame. A full stop or a bracket after a number
   doesn't change where a heading's text starts, but for the one exception below.
3. Continuation lines always name the right page.
4. Nothing is printed on top of anything else: text stays inside its frame, and clear of notices.
5. Frames always sit on the columns, and on the page.
6. My layout is there when I come back, unless someone else's has replaced it, and my article files
   are never changed. An export never changes what an article's file reads.
7. An export has each article as its file then reads, or tells me that a file couldn't be read.
8. Saving never destroys a layout that it finds someone else has put there.
9. Leveling never moves a word to another frame, or into the overflow.
10. After a `t` that isn't refused, the article ends in that frame, and wouldn't if the frame were any
    shorter.
11. The name in a continuation line is that of the article that it belongs to.
12. What an article's file is called never changes where any article's words are printed.

## Other rules
- A page is 78 characters by 60 lines, with three columns.
- `# ` starts a heading on any line, even within a paragraph.
- A heading with no text after it in its article is printed, and may end a frame. It's set as plain
  text, or as a heading if an ornament follows.
- A heading is printed with a rule below it, and stays with at least one line of its text. So a frame
  can't hold only a headline; use a notice for a banner. An article that's only a heading is plain
  text, and runs down the columns.
- A heading's text starts at its first word with a letter or a digit. The one exception is a word of
  one to three digits, in any script, and `.` or `)` that starts its line in the file, such as `1.` or
  `12)`, even if it's no item's number. That moves with the heading, as do any bullets, rows of dashes
  and the like that come first.
- An item of a list may start with `*` or `•` as well as `-`. A frame never ends between an item's
  bullet or number and its first word.
- An item's number has the digits 0 to 9, and `01.` counts as number 1. It's printed as typed, and
  counts as a word. A notice has no numbered items.
- Other lines of a paragraph run together, even an address or verse.
- A line ends in LF, CR or both. Unicode's other separators, and a no-break space, are plain spaces.
- A word that's wider than a column is split across lines, with no hyphen, but never across frames.
- Text with no spaces, such as Chinese, is one word, and needs one frame that holds it.
- Control characters are printed as a replacement mark. Marks that set the direction of text, and
  words that are wholly invisible, are left out. Invisible characters beside a `#`, a bullet or an
  item's number don't stop it from counting.
- Text runs on both sides of a notice, a cell away from it, wherever at least 12 cells are left.
- A continuation line takes the left of a frame's top row, as "(From page 1: GARDEN)", or the right of
  its bottom row, as "(To page 2: GARDEN)". It skips frames that hold no text. Text that just
  overflows gets none.
- The name in it is the file's, in capitals and without its last ".txt", in either case. "ß" becomes
  "SS". A control character, even a tab or a line break, is printed as a replacement mark, and marks
  that set the direction of text are left out.
- A line that's too wide loses characters from just before its closing bracket, with no mark: the
  name's, then the space, then the colon. A letter goes with its accents, and an emoji goes whole. If
  even "(From page 12)" or "(To page 123)" won't fit, it reads "From p. 12" or "To p. 123", with no
  name.
- A frame stays empty if it has no room for both some text and the continuation lines that it needs.
  One with no room for a "To page" line gives way to the next frame that has, unless that's on
  the same page and can still take the text that follows, such as a heading.
- Text treats each column of a frame in columns as a linked frame, so the rules above hold for each.
- Whether a frame is in columns stays with it, whatever is done to it, its chain or the pages. New
  frames are wide, and so are those of older layouts.
- A headline goes across a frame in columns only where its article starts. All the columns start on
  the row below its rule, even if a notice hides the rule. If none would hold text, the frame stays
  empty, and the headline moves on with its text.
- A frame is leveled only if the article ends in it. It's set just as it would be at the least height
  at which every frame of its chain would hold the same words.
- `c` and `t` do nothing while a link is being chosen. A `t` on a frame that fits already is no change.
- An issue has at most 9,999 pages, so that a page's number fits the narrowest continuation line.
- Frames can't overlap frames, and notices can't overlap notices. One that's moved jumps over the
  other, and one that's stretched stops at it.
- Esc while a new notice is being moved or sized leaves the issue as it was before `n`, and reopens
  the dialog with its text. Esc in the dialog drops the text.
- A notice hides the edges of the frames under it, and may hide the red `+`. The top line still warns.
- A notice's text is centered, and its box grows to hold it. The box is at least 12 cells wide.
- A link puts the chosen frame's whole chain straight after the selected frame. The chosen frame has
  to be the first of its chain, and only one of the two chains may have an article.
- An article is in the issue once. Drawing another frame for it extends its chain, and pouring it
  into another chain moves it there. If it has no frames, all its words count as overflow until it's
  taken out of the issue.
- Edits that `r` or `e` takes up are one step to undo, even if the export then fails. A file that
  can't be read keeps its earlier text, and the export goes ahead.
- An export's message fits 80 columns. To make room it leaves out the export's path, then counts the
  changed files in place of naming them, and then those that couldn't be read.
- An export with overflow goes ahead, and ends with an extra sheet that counts the missing words.
- An export is refused if export or export/issue.txt is a link, since that could lead to an article.
- An export is refused if the file of an article in the issue leads to export/issue.txt, through any
  links, even if that file isn't there yet. No pages are written, though the export folder is made. The
  message names the first such article, and leaves out all else before it cuts the name. A hard link
  doesn't count, as it keeps its text.
- An article that's a link to a file outside the folder can't be read. An export goes ahead, and a line
  about that link is printed after the screen closes.
- Articles are read again at each start. If a file can't be read, the copy in issue.json is used, and
  the status line says so.
- The layout is saved within half a second of a change, and on leaving. If it can't be, the screen
  says so and `q` stays. Ctrl-C then leaves, and prints the layout. Undo doesn't outlast a run.
- Ctrl-Z saves any change before it suspends the program, even with a dialog open. If it can't, it
  suspends anyway, and the screen says NOT SAVED on return, until a save works. Suspending isn't
  leaving, so with no change it writes nothing.
- Leaving saves the layout again if this run has read or written issue.json and that's now missing, or
  is a link to nothing. If that fails, it's a failed save like any other. Otherwise, leaving with no
  change writes nothing, even if issue.json has been replaced or the folder has been moved.
- If issue.json is there but can't be read, it's left alone, and the screen says NOT SAVED.
- The screen names the latest copy of a replaced issue.json for the rest of the run, on a line of its
  own. All of that run's copies are named after the screen closes.
- Only one copy of the program can have a folder open.
- If the folder is moved or replaced while it's open, nothing is read, saved or exported until it has
  its name back, and the screen says so.
