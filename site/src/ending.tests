import test_tabs { css, open_tab, wait }
import ./rules/game { Game }
import ./rules/samples { island_game, seesaw_game }
import ./rules/tile { Tile }
import ./steps { open_for_two, open_game, play_each, prompt, tiles_placed }

with test_tabs

test "the ending names the winner, and counts the legs three ways" {
  tab = open_for_two()
  play_each(tab, seesaw_game().moves)
  expect prompt(tab) == "The Anatomist wins, 6 to 4."
  expect tab.texts(css(".answer, figcaption")) == [
    "Elephas bipes",
    "4 if you count at the top, 4 at the bottom, and 2 if you follow them all the way down.",
  ]

  tab.click("Play again")
  expect tiles_placed(tab) == 0 and tab.is_visible("Elephas imperfectus")
}

test "against the page, it's you who wins if your side does" {
  game = seesaw_game().game()
  expect words.result(game, Setup { side: :anatomist }) == "You win, 6 to 4."
  expect words.result(game, Setup { side: :illusionist }) == "The Anatomist wins, 6 to 4."
  expect words.result(Game(:four_feet), Setup {}) == "It's a draw, at 0 each."
}

test "the print that's saved is the picture that's shown" {
  tab = open_for_two()
  play_each(tab, seesaw_game().moves)
  tab.click("Save the print")
  [download] = tab.downloads() else panic("there should be one file")
  svg = download.text()
  for part in [css(".outlines path"), css(".shading path")] {
    expect svg.contains(tab.attribute(part, "d") else "missing")
  }

  for nth in 1..=tab.count(css(".washes path")) {
    wash = css(".washes path:nth-child({nth})")
    expect svg.contains(
      "d='{tab.attribute(wash, "d") else "?"}' fill='{tab.attribute(wash, "fill") else "?"}'"
    )
  }

  expect svg.contains("fill='url(#sky-in-foot)'") and svg.contains(">Elephas bipes</text>")
}

test "a game against the page can be played to its end, and then from the other side" {
  tab = open_tab("/")
  for _ in 0..12 {
    tab.click(tab.texts(css(".space[aria-disabled=false]"))[0])
    tile = Tile.all.first_where(it => tab.attribute(it.label, "aria-disabled") == some("false"))
    tab.click((tile else panic("no tile can go there")).label)
    wait(1s)
  }

  tab.click("Play the other side")
  wait(1s)
  expect tab.texts(css(".player small")) == ["Apprentice", "You"] and tiles_placed(tab) == 1
}

test "a region that touches nothing is tinted and engraved, on the page and in the print" {
  tab = open_game(island_game())
  tab.click("Save the print")
  [download] = tab.downloads() else panic("there should be one file")
  island = tab.attribute(css(`.washes path[fill="#d6cfd3"]`), "d") else panic("it has no tint")
  expect download.text().contains("d='{island}' fill='#d6cfd3'")
  expect download.text().contains(tab.attribute(css(".shading path"), "d") else "missing")
}
