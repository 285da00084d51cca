25 cm: 1.0 s. 100 cm: 2.0 s.
