# A safer way to school

The crossing at Fifth and Elm will get a signal this spring. Parents
counted nine hundred cars there in a single morning, and took the tally
to the council in a shoebox.

Until the lights are in, Walt Kowalski will be at his corner from half
past seven, as he has been for eleven years. He says he is not worried
about being replaced. "A signal can't remember your dog's name."
