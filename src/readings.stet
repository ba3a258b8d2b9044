// How the apostrophes in a search's text are read.
