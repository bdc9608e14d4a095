# behave

Stress-tests a text formatter by disturbing whitespace and planting comments between tokens.
