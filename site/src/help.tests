import ./rules/helpers { board_drawn, leaky_rows }

// That board's verdicts are checked in the tests of the score.
expect example == board_drawn(:three_feet, leaky_rows).layout
