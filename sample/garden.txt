# Vacant lot on Alder Street to become a garden

After three years of petitions, the city has agreed to lease the old
laundry lot to the neighborhood association for one dollar a year. Work
starts on the first Saturday in April, and the first beds should be ready
for planting by the middle of May.

"I have walked past those weeds every day since 1998," said Rosa Delgado,
who gathered most of the four hundred signatures. "I am going to grow the
biggest tomato this street has ever seen."

# Who gets a plot

There will be thirty-two raised beds, six of them at wheelchair height.
Households with no yard of their own come first, and the other beds will
be drawn from a hat at the March meeting. A bed costs twenty dollars for
the season, and nobody will be turned away for want of it.

Two beds are set aside for the third grade at Alder Elementary, who have
voted to plant nothing but pumpkins.

# What about the soil?

Because the lot once held a laundry, the county tested it in the fall. The
results were clean, but the committee is taking no chances. Every bed will
be lined and filled with fresh soil, a gift from Okafor Landscaping.

Water was the harder problem. The firehouse next door has offered its
roof, and four barrels will catch enough rain for all but the driest weeks
of August.

# How to help

Volunteers are wanted for the first three Saturdays. Please bring:
- gloves and stout shoes
- a shovel or a rake, with your name on it
- something to share for lunch

Children are welcome, and will be given paintbrushes and a fence.
