// The articles that several files of tests use.

// This has 17 words, and takes five rows of a column.
pub const street_fair =
  "# Street fair\nThe fair returns to Elm Street on Saturday, with a band and a pie stall."

// This takes six rows of a column.
pub const fair_with_races = """
  # Street fair
  The fair returns to Elm Street on Saturday, with a band, a pie stall and races for the children.
  """

// Each item takes one row, however wide its frame is.
pub const items = "- cakes\n- plants\n- books\n- games\n- music\n- raffle\n- ponies\n"

// This is too wide for one column.
pub const headline = "The Spring Fair returns to Elm Street"

pub const headline_and_items: Text = "# {headline}\n\n{items}"
