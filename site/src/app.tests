import test_tabs { css, open_tab, role }
import ./rules/samples { seesaw_game }
import ./steps {
  load_game, news, open_for_two, open_spaces, outlines_drawn, play_each, play_moves, prompt, scores,
  tiles_placed,
}

with test_tabs

test "at first a tile can go only where an outline of the body or the feet has reached" {
  tab = open_for_two()
  expect open_spaces(tab) == "A1 A2 A3 A4 A5 A6 B6 D1 D2 D3 D4 D5 D6"
  expect scores(tab) == "0, 0 leaks, 2 joins left, 0, 0 legs, 2 joins left"
  tab.click("C3")
  expect news(tab) == "No outline has reached C3 yet."
}

test "picking a space and then a tile draws it, and passes the turn" {
  tab = open_for_two()
  tab.click("A3")
  expect prompt(tab) == "Now pick a tile for A3."
  expect tab.count(css(".tile[aria-disabled=false]")) == 3
  tab.click("Bend left")
  expect news(tab) == "The Illusionist bent an outline at A3."
  expect prompt(tab) == "The Anatomist's turn. Pick a dotted space."
  expect tab.texts(css(".player[aria-current=true] small")) == ["Second player"]
  expect outlines_drawn(tab).starts_with("M558.0 424.0C558.0 446.0 510.0 468.0 510.0 490.0")
}

test "README.md's example goes as it says" {
  tab = open_tab("/?game=4-A61-D52-A11")
  expect tiles_placed(tab) == 3 and prompt(tab) == "The Anatomist's turn. Pick a dotted space."
  play_moves(tab, "C61")
  expect news(tab)
    == "The Anatomist continued an outline at C6. Body meets foot: 3 to the Anatomist."
}

test "the tile can be picked first" {
  tab = open_for_two()
  tab.click("Continue both")
  expect open_spaces(tab) == "A2 B6 D2 D5"
  tab.click("D2")
  expect news(tab) == "The Illusionist continued two outlines at D2."
}

test "picking another space moves the choice, and picking the same one drops it" {
  tab = open_for_two()
  tab.click("A1")
  tab.click("A2")
  expect prompt(tab) == "Now pick a tile for A2."
  tab.click("A2")
  expect prompt(tab) == "The Illusionist's turn. Pick a dotted space."
}

test "a move that's refused says why, and costs nothing" {
  tab = open_for_two()
  play_moves(tab, "A11-A24")
  expect news(tab) == "That tile's outlines wouldn't meet the ones around A2."
  tab.click("Merge to the right")
  expect news(tab) == "That would leave B1 with no tile that fits."
  tab.click("A1: Continue on the left")
  expect news(tab) == "A1 already has a tile."
  expect tiles_placed(tab) == 1 and prompt(tab) == "Now pick a tile for A2."
  expect scores(tab) == "0, 0 leaks, 2 joins left, 0, 0 legs, 2 joins left"
}

test "joins run out" {
  tab = open_for_two()
  play_moves(tab, "A39-A11-A49-A61-A59")
  expect scores(tab) == "0, 0 leaks, 0 joins left, 0, 0 legs, 2 joins left"
  expect news(tab) == "You have no joins left." and tiles_placed(tab) == 4
}

test "a tile that has nowhere to go says why, and isn't picked up" {
  tab = open_for_two()
  play_moves(tab, "A39-A11-A49-A61")
  tab.click("Fork from the right")
  expect news(tab) == "You have no joins left."
  expect prompt(tab) == "The Illusionist's turn. Pick a dotted space."

  load_game(tab, seesaw_game(23))
  tab.click("Continue both")
  expect news(tab) == "That tile can't go anywhere just now."
}

test "a whole game is scored, and then shaded" {
  tab = open_for_two()
  play_each(tab, seesaw_game(23).moves)
  expect tab.count(css(".shading")) == 0
  play_moves(tab, "D63")
  expect tab.count(css(".shading")) == 1
  expect scores(tab) == "4, 2 leaks, 0 joins left, 6, 2 legs, 1 join left"
  expect tab.texts(css(".medal")) == ["2", "2", "3", "3"]
  expect tab.is_visible(role(:img, "An engraving of an elephant, with 2 legs and 2 leaks"))
}

test "each space's button lies over its part of the picture" {
  tab = open_tab("/")
  (picture, b2) = (tab.bounding_box(css(".picture")), tab.bounding_box("B2"))
  scale = picture.width / 1000.0
  expect (b2.x - picture.x - 438.0 * scale).abs() < 1.0 and (b2.width - 96.0 * scale).abs() < 1.0
  expect (b2.y - picture.y - 490.0 * scale).abs() < 1.0 and (b2.height - 66.0 * scale).abs() < 1.0
}

test "each medal sits under the foot or the ground that its strip comes down to" {
  tab = open_for_two()
  play_each(tab, seesaw_game().moves)
  for (nth, left) in [(1, "41.4%"), (2, "48.6%"), (3, "70.2%"), (4, "84.6%")] {
    expect (tab.attribute(css(".medal:nth-child({nth})"), "style") else "").contains(left)
  }
}

test "nothing that's pressed at random breaks the page" {
  set_time_limit(3m)
  open_tab("/").run_random_steps(80)
}
