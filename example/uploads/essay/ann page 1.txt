Rivers: page 1, corrected.
