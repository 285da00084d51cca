Rivers: page 2, with a better ending.
