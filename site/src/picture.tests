import codec
import test_tabs { BrowserTab, css, open_tab }
import ./art/pen { Paint }
import ./rules/contest { Setup }
import ./rules/grid
import ./rules/helpers { contest_of, random_moves }
import ./rules/plate { Plate }
import ./steps { layers_drawn, load_game }

with test_tabs

fn written(layers: [Layer]) -> List<(Text?, Text?)> {
  layers.map(layer => (some(layer.path), some(Text(layer.fill.css))))
}

// The tests in art/ check these layers against a flooded picture.
fn expect_picture_of(tab: BrowserTab, layout: Layout) {
  expect layers_drawn(tab, "washes") == written(washes.layers(layout))
  expect layers_drawn(tab, "outlines") == written([outlines.layer(layout)])
  expect layers_drawn(tab, "loose-ends") == written([outlines.loose_ends(layout)])
}

test "the picture shows the game, or else the move that's being tried, and is shaded at the end" {
  plate = each(Plate.all)
  setup = Setup { plate, rival: none }
  (tab, moves) = (open_tab("/"), random_moves(plate, 5))
  for count in [3, 12, 23] {
    load_game(tab, contest_of(setup, moves[..count]))
    layout = contest_of(setup, moves[..count]).game().board.layout
    expect_picture_of(tab, layout)
    tab.click(grid.name_of(moves[count].space))
    tab.hover(moves[count].tile.label)
    expect_picture_of(tab, layout.after(moves[count]))
    expect layers_drawn(tab, "shading").is_empty()
  }

  tab.click(moves[23].tile.label)
  expect layers_drawn(tab, "shading")
    == written([shading.layer(contest_of(setup, moves).game().board.layout)])
}

// The hide is tan, the sky blue and the ground green.
fn look_of(color: Str) -> Str {
  bytes = codec.from_hex(color[1..]) else panic("that's not a color")
  (red, green, blue) = (bytes[0], bytes[1], bytes[2])
  if red > green { "hide" } else if blue > green { "sky" } else { "ground" }
}

// Follows a paint to its gradient on the page, and describes that from top to bottom.
fn ends_of(tab: BrowserTab, paint: Paint) -> Text {
  id = paint.css.replace("url(", "").replace(")", "")
  expect tab.attribute(css(id), "y1") == "424" and tab.attribute(css(id), "y2") == "688"
  stops = [0, 1].map(offset => tab.attribute(css("{id} stop[offset=\"{offset}\"]"), "stop-color"))
  stops.map(color => Text(look_of(color else ""))).join(" to ")
}

test "each end of a tint has the color of what it touches" {
  tab = open_tab("/")
  expect look_of(Paint.hide.css) == "hide"
  expect ends_of(tab, :open_air) == "sky to ground"
  expect ends_of(tab, :sky_in_foot) == "sky to hide"
  expect ends_of(tab, :body_in_ground) == "hide to ground"
}
