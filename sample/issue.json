{
  "pages": 2,
  "stories": [
    {
      "article": {
        "file": "garden.txt",
        "text": "# Vacant lot on Alder Street to become a garden\n\nAfter three years of petitions, the city has agreed to lease the old\nlaundry lot to the neighborhood association for one dollar a year. Work\nstarts on the first Saturday in April, and the first beds should be ready\nfor planting by the middle of May.\n\n\"I have walked past those weeds every day since 1998,\" said Rosa Delgado,\nwho gathered most of the four hundred signatures. \"I am going to grow the\nbiggest tomato this street has ever seen.\"\n\n# Who gets a plot\n\nThere will be thirty-two raised beds, six of them at wheelchair height.\nHouseholds with no yard of their own come first, and the other beds will\nbe drawn from a hat at the March meeting. A bed costs twenty dollars for\nthe season, and nobody will be turned away for want of it.\n\nTwo beds are set aside for the third grade at Alder Elementary, who have\nvoted to plant nothing but pumpkins.\n\n# What about the soil?\n\nBecause the lot once held a laundry, the county tested it in the fall. The\nresults were clean, but the committee is taking no chances. Every bed will\nbe lined and filled with fresh soil, a gift from Okafor Landscaping.\n\nWater was the harder problem. The firehouse next door has offered its\nroof, and four barrels will catch enough rain for all but the driest weeks\nof August.\n\n# How to help\n\nVolunteers are wanted for the first three Saturdays. Please bring:\n- gloves and stout shoes\n- a shovel or a rake, with your name on it\n- something to share for lunch\n\nChildren are welcome, and will be given paintbrushes and a fence.\n"
      },
      "frames": [
        {
          "page": 1,
          "left": 0,
          "right": 51,
          "top": 5,
          "bottom": 48,
          "in_columns": true
        },
        {
          "page": 2,
          "left": 0,
          "right": 51,
          "top": 0,
          "bottom": 14,
          "in_columns": true
        }
      ]
    },
    {
      "article": {
        "file": "crossing.txt",
        "text": "# A safer way to school\n\nThe crossing at Fifth and Elm will get a signal this spring. Parents\ncounted nine hundred cars there in a single morning, and took the tally\nto the council in a shoebox.\n\nUntil the lights are in, Walt Kowalski will be at his corner from half\npast seven, as he has been for eleven years. He says he is not worried\nabout being replaced. \"A signal can't remember your dog's name.\"\n"
      },
      "frames": [
        {
          "page": 1,
          "left": 54,
          "right": 78,
          "top": 5,
          "bottom": 33
        }
      ]
    }
  ],
  "notices": [
    {
      "text": "THE ELM STREET ECHO\nNews of the neighborhood, February 2027",
      "area": {
        "page": 1,
        "left": 0,
        "right": 78,
        "top": 0,
        "bottom": 4
      }
    },
    {
      "text": "BAKE SALE\n\nSunday at 10 in the firehouse, for the garden fund",
      "area": {
        "page": 1,
        "left": 35,
        "right": 78,
        "top": 36,
        "bottom": 42
      }
    }
  ]
}
