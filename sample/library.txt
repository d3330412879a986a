# News from the library

The branch now stays open until eight on Thursdays. The tool shelf has a
new ladder, a sewing machine and a tile cutter, each of which can be
borrowed for a week.

# Story hour moves

Story hour is now on Tuesdays at ten, in the upstairs room. Strollers can
be left by the returns desk.
