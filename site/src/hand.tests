import test_tabs { BrowserTab, css, open_blank_tab, open_tab }
import ./steps { news, open_for_two, play_moves, prompt, scores, tiles_placed }

with test_tabs

const bend_at_a3 = "M558.0 424.0C558.0 446.0 510.0 468.0 510.0 490.0"

fn shows(tab: BrowserTab, outline: Str) -> Bool {
  (tab.attribute(css(".outlines path"), "d") else "").contains(outline)
}

test "pointing at a tile tries it in the picture, until the pointer leaves" {
  tab = open_for_two()
  tab.click("A3")
  tab.hover("Bend left")
  expect shows(tab, bend_at_a3) and news(tab) == "Bend left at A3." and tiles_placed(tab) == 0
  tab.hover(css("h1"))
  expect not shows(tab, bend_at_a3)
}

test "a move that would score says so, but the score waits until it's made" {
  tab = open_for_two()
  play_moves(tab, "A6 |., D5 ||")
  tab.click("C6")
  tab.hover("Continue on the left")
  expect news(tab) == "Continue on the left at C6. Body meets foot: 3 to the Anatomist."
  expect tab.texts(css(".medal.promised")) == ["3"]
  expect scores(tab) == "0, 0 leaks, 2 joins left, 0, 0 legs, 2 joins left"
  tab.click("Continue on the left")
  expect news(tab)
    == "The Illusionist continued an outline at C6. Body meets foot: 3 to the Anatomist."
  expect tab.texts(css(".medal:not(.promised)")) == ["3"]
  expect scores(tab) == "0, 0 leaks, 2 joins left, 3, 1 leg, 2 joins left"
}

test "a finger's first tap tries a move, and its second makes it" {
  tab = open_blank_tab()
  tab.add_touch_screen()
  tab.visit("/")
  tab.tap("A3")
  tab.tap("Continue on the right")
  tab.tap("Bend left")
  expect prompt(tab) == "Tap again to place it." and shows(tab, bend_at_a3)
  expect tiles_placed(tab) == 0
  tab.tap("Bend left")
  expect tiles_placed(tab) == 1 and shows(tab, bend_at_a3)
}

test "tapping another space drops the move that was being tried" {
  tab = open_blank_tab()
  tab.add_touch_screen()
  tab.visit("/")
  tab.tap("A3")
  tab.tap("Bend left")
  tab.tap("A4")
  expect prompt(tab) == "Now pick a tile for A4." and not shows(tab, bend_at_a3)
}

test "a tile in the tray shows the outline that it will draw" {
  tab = open_tab("/")
  tab.click("A3")
  expect tab.attribute(css(`[aria-label="Bend left"] g:last-child path`), "d") == bend_at_a3
  expect tab.attribute(css(`[aria-label="Bend left"] svg`), "viewBox") == "486 424 96 66"
}
