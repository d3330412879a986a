# Notes

## Rules that must always hold
1. Every word of an article appears once and in order, or is counted in a visible overflow warning.
   A frame in columns is read from its headline, and then down each column in turn.
2. A heading is never left alone at the bottom of a frame or a column, unless its article has no text
   after it. A headline always has text below it in its frame. A full stop or a bracket after a number
   doesn't change where a heading's text starts, but for the one exception below.
3. Continuation lines always name the right page.
4. Nothing is printed on top of anything else: text stays inside its frame, and clear of notices.
5. Frames always sit on the columns, and on the page.
6. My layout is there when I come back, unless someone else's has replaced it. My article files are
   never changed, unless one is a link to issue.json. An export never changes what an article's file
   reads.
7. An export has each article as its file then reads, or tells me that a file couldn't be read.
8. Saving never destroys a layout that it finds someone else has put there.
9. Leveling never moves a word to another frame, or into the overflow.
10. After a `t` that isn't refused, the article ends in that frame, and wouldn't if the frame were any
    shorter.
11. The name in a continuation line is that of the article that it belongs to.
12. What an article's file is called never changes where any article's words are printed.

## Other rules
These are the ones that neither SPEC.md nor README.md gives.

### Reading text
- A heading stays with the start of its text, which is its first word with a letter or a digit. The one
  exception is a word of one to three digits, in any script, and `.` or `)` that starts its line in the
  file, such as `1.` or `12)`, even if it's no item's number. That moves with the heading, as do any
  bullets, rows of dashes and the like that come first. A heading that's followed only by such words is
  still set as a heading.
- An item's number has the digits 0 to 9, and `01.` counts as number 1. It's printed as typed, and
  counts as a word. A notice has no numbered items.
- A line ends in LF, CR or both. Unicode's other separators, and a no-break space, are plain spaces.
- Control characters are printed as a replacement mark. Marks that set the direction of text, and
  words that are wholly invisible, are left out. Invisible characters beside a `#`, a bullet or an
  item's number don't stop it from counting.

### Setting text
- A word that's wider than a column is split across lines, with no hyphen.
- Text runs on both sides of a notice, a cell away from it.
- A frame or a column stays empty if it has no room for both some text and the continuation lines that
  it needs. One with no room for a "To page" line gives way to the next that has, unless that's on the
  same page and can still take the text that follows, such as a heading.
- A headline's columns all start on the row below its rule, even if a notice hides the rule. If none
  would hold text, the frame stays empty, and the headline moves on with its text. So a frame can't
  hold only a headline, and a banner has to be a notice.

### Continuation lines
- A "From" line takes the left of the top row of its frame or column, and a "To" line takes the right of
  the bottom row. They skip frames that hold no text. Text that just overflows gets none.
- The name loses only the file's last ".txt", in either case, and "ß" becomes "SS". A control
  character, even a tab or a line break, is printed as a replacement mark, and marks that set the
  direction of text are left out.
- A cut has no mark. It takes the name's characters, then the space, then the colon. A letter goes with
  its accents, and an emoji goes whole.

### Editing
- An issue has at most 9,999 pages, so that a page's number fits the narrowest continuation line.
- New frames are wide, and so are those of older layouts.
- A frame or a notice that's moved jumps over another of its kind, and one that's stretched stops at it.
- Linking puts the chosen frame's whole chain straight after the selected frame. The chosen frame has
  to be the first of its chain, and only one of the two chains may have an article.
- `c` and `t` do nothing while a link is being chosen. A `t` on a frame that fits already is no change.
- Drawing another frame for an article extends its chain, and pouring it into another chain moves it
  there. If it has no frames, all its words count as overflow until it's taken out of the issue.
- A notice's text is centered, and its box grows to hold it. The box is at least 12 cells wide. It
  hides the edges of the frames under it, and may hide the red `+`, though the top line still warns.
- Esc while a new notice is being moved or sized leaves the issue as it was before `n`. A second Esc,
  in the dialog, drops the text.

### Reading files and exporting
- Articles are read again at each start, as they are by `r` and `e`. A file that can't be read keeps the
  text that the layout has for it, the status line says so, and an export goes ahead. The edits that
  `r` or `e` takes up are one step to undo, even if the export then fails.
- An export with overflow goes ahead, and ends with an extra sheet that counts the missing words.
- An export is refused if export or export/issue.txt is a link, since that could lead to an article. It's
  also refused if the file of an article in the issue leads to export/issue.txt through any links, even
  if that file isn't there yet. No pages are then written, though the export folder is made, and the
  message names the first such article. A hard link doesn't count, as it keeps its text.
- An export's message fits 80 columns. To make room it leaves out the export's path, then counts the
  changed files in place of naming them, and then those that couldn't be read. A refusal leaves out all
  else before it cuts the article's name.

### Saving
- The layout is saved within half a second of a change. Ctrl-Z and leaving save any change at once, even
  with a dialog open. With no change they write nothing, except that leaving puts back an issue.json
  that this run has read or written, and that's now missing or is a link to nothing.
- If any save fails, the screen says NOT SAVED until one works. `q` then stays, Ctrl-Z suspends anyway,
  and Ctrl-C leaves and prints the layout. An issue.json that's there but can't be read is left alone,
  and the save fails.
- The screen names the latest copy of a replaced issue.json for the rest of the run, on a line of its
  own. All of that run's copies are named after the screen closes.
- Only one copy of the program can have a folder open.
- If the folder is moved or replaced while it's open, nothing is read, saved or exported until it has
  its name back, and the screen says so. Its issue.json doesn't count as missing.
