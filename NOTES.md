# Notes

## Open questions
- The brief doesn't say how big a page is. It's 78 characters by 60 lines, with three columns, so
  that it fits across an 80-column terminal and down a sheet of paper.
- The brief doesn't say how a text file marks a heading. Here it's a line that starts with `#` and a
  space.

## Rules that must always hold
1. Every word of an article appears once and in order, or is counted in a visible overflow warning.
2. A heading is never left alone at the bottom of a frame.
3. Continuation lines always name the right page.
4. Nothing is printed on top of anything else: text stays inside its frame, and clear of notices.
5. Frames always sit on the columns, and on the page.
6. My layout is there when I come back, and my article files are never changed.
