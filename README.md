# gridformula
A Stet package that rewrites a grid of amounts as a base, one adjustment per category and a short list of exceptions.
