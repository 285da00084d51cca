Mountains: page 1.
