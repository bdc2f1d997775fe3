import test_tabs { css, open_tab }
import ./rules/helpers { board_drawn }
import ./rules/samples { leaky_rows }

// That board's legs and leaks are checked in the tests of the score.
expect example == board_drawn(:three_feet, leaky_rows).layout

test "the help explains finishing and looking back" with test_tabs {
  tab = open_tab("/")
  tab.click("How to play")
  for term in ["settled", "Finish the picture", "Look back", "A slip", "Play on from here"] {
    expect tab.has_text(css("dialog"), term)
  }
}

test "the help explains links, with an example that opens" with test_tabs {
  tab = open_tab("/")
  tab.click("How to play")
  expect tab.has_text(css("dialog"), "Copy a link")
  tab.visit("/" + tab.texts(css("dialog code"))[0])
  expect tab.is_visible("A1: Bend right") and tab.is_visible("A2: Continue both")
}
