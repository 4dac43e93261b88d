# inhabit
A Stet package that checks mutually recursive data definitions.
