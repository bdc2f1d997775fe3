import test_tabs { BrowserTab, css, open_tab, wait }
import ./rules/helpers { move_at }
import ./rules/samples { seesaw_game }
import ./steps {
  news, open_for_two, open_game, open_screen, outlines_drawn, play_moves, prompt, saved_game,
  scores, tiles_placed,
}

with test_tabs

const bend_at_a3 = "M558.0 424.0C558.0 446.0 510.0 468.0 510.0 490.0"

fn shows(tab: BrowserTab, outline: Str) -> Bool { outlines_drawn(tab).contains(outline) }

test "pointing at a tile tries it in the picture, until the pointer leaves" {
  tab = open_for_two()
  tab.click("A3")
  tab.hover("Bend left")
  expect shows(tab, bend_at_a3) and news(tab) == "Bend left at A3." and tiles_placed(tab) == 0
  tab.hover(css("h1"))
  expect not shows(tab, bend_at_a3)
}

test "a move that would score says so, but the score waits until it's made" {
  tab = open_for_two()
  play_moves(tab, "A61-D52")
  tab.click("C6")
  tab.hover("Continue on the left")
  expect news(tab) == "Continue on the left at C6. Body meets foot: 3 to the Anatomist."
  expect tab.texts(css(".medal.promised")) == ["3"]
  expect scores(tab) == "0, 0 leaks, 2 joins left, 0, 0 legs, 2 joins left"
  tab.click("Continue on the left")
  expect news(tab)
    == "The Illusionist continued an outline at C6. Body meets foot: 3 to the Anatomist."
  expect tab.texts(css(".medal:not(.promised)")) == ["3"]
  expect scores(tab) == "0, 0 leaks, 2 joins left, 3, 1 leg, 2 joins left"
}

test "a finger's first tap tries a move, and its second makes it" {
  tab = open_screen(1280, 800, has_touch: true)
  tab.tap("A3")
  tab.tap("Continue on the right")
  tab.tap("Bend left")
  expect prompt(tab) == "Tap again to place it." and shows(tab, bend_at_a3)
  expect tiles_placed(tab) == 0
  tab.tap("Bend left")
  expect tiles_placed(tab) == 1 and shows(tab, bend_at_a3)
}

test "tapping another space drops the move that was being tried" {
  tab = open_screen(1280, 800, has_touch: true)
  tab.tap("A3")
  tab.tap("Bend left")
  tab.tap("A4")
  expect prompt(tab) == "Now pick a tile for A4." and not shows(tab, bend_at_a3)
}

type Gesture = hover | focus | tap | hint

// Returns the tile that's meant, which for a hint is the page's choice.
fn indicate(tab: BrowserTab, gesture: Gesture, tile: Tile) -> Tile {
  match gesture {
    :hover => tab.hover(tile.label)
    :focus => tab.focus(tile.label)
    :tap => tab.tap(tile.label)
    :hint => {
      tab.press("h")
      wait(5s)
      label = tab.name_of(css(".hinted"))
      return Tile.all.first_where(it => it.label == label) else panic("there's no such tile")
    }
  }

  tile
}

test "the move that's tried is the latest that was indicated, in whatever way" {
  (first, second) = (Gesture.all[each(0..Gesture.all.size)], Gesture.all[each(0..Gesture.all.size)])
  tab = open_game(seesaw_game(18))
  tab.click("D1")
  _ = indicate(tab, first, :straight_left)
  tile = indicate(tab, second, :fork_left)
  space = tab.name_of(css(".space[aria-pressed=true]"))
  expect news(tab) == words.forecast(saved_game(tab).game(), move_at(space, tile))
}

test "nothing is still pointed at after the ending has taken the buttons away" {
  tab = open_game(seesaw_game(23))
  tab.press("3")
  if each(false, true) { tab.click("D6") } else { tab.press_in("D6", "enter") }
  tab.press_in("Play again", "enter")
  tab.press("3")
  expect news(tab).starts_with("Each tile carries the outlines")
}

test "a tile in the tray shows the outline that it will draw" {
  tab = open_tab("/")
  tab.click("A3")
  expect tab.attribute(css(`[aria-label="Bend left"] g:last-child path`), "d") == bend_at_a3
  expect tab.attribute(css(`[aria-label="Bend left"] svg`), "viewBox") == "486 424 96 66"
}
