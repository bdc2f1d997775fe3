import test_tabs { BrowserTab, css, open_tab }
import ./art/shapes { column_x }
import ./rules/contest { Setup }
import ./rules/grid
import ./rules/helpers { contest_of, random_moves }
import ./rules/plate { Plate }
import ./rules/samples { island_game }
import ./rules/sketch { Sketch }
import ./steps { load_game, open_game }

with test_tabs

table medal_for(kind: Str) -> Str {
  "leg"         => "3, Body meets foot, anatomist"
  "sky_in_foot" => "2, Sky leaks into a foot, illusionist"
  else          => "2, Body drains into the ground, illusionist"
}

// Each medal belongs under the middle of its strip's lower end.
fn expected_medals(picture: Sketch) -> List<Text> {
  picture.regions().flat_map(region => {
    ends = region.cells.filter(cell => cell.y == sketch.height - 1)
    region.strip_kinds().map(kind => {
      percent = ends.sum(cell => column_x(cell.x)) / F64(ends.size) / 10.0
      "{medal_for(kind)}, at {percent.to_fixed(1)}"
    })
  })
}

fn medals(tab: BrowserTab) -> List<Text> {
  List.filled_by(tab.count(css(".medal")), i => {
    medal = css(".medal:nth-child({i + 1})")
    side = (tab.attribute(medal, "class") else "").cut_text("side-").1 else ""
    left = (tab.attribute(medal, "style") else "").cut(':').1 else ""
    percent = left.cut('%').0.trim().to_float() else panic("a medal has no place")
    label = tab.attribute(medal, "aria-label") else ""
    "{tab.texts(medal).join("")}, {label}, {side.cut(' ').0}, at {percent.to_fixed(1)}"
  })
}

test "all through a game, the points and the medals are those of a flooded picture" {
  set_time_limit(2m)
  seed = each(0..9)
  setup = Setup { plate: Plate.all[seed % 3], rival: none }
  (tab, moves) = (open_tab("/"), random_moves(setup.plate, u32(seed)))
  for count in 6..=24 by 3 {
    load_game(tab, contest_of(setup, moves[..count]))
    picture = Sketch(contest_of(setup, moves[..count]).game().board.layout)
    (legs, leaks) = picture.legs_and_leaks()
    expect medals(tab) == expected_medals(picture) and tab.count(css(".promised")) == 0
    expect tab.texts(css(".points, .tally")) == [
      "{2 * leaks}",
      leaks.with_noun("leak", "leaks"),
      "{3 * legs}",
      legs.with_noun("leg", "legs"),
    ]
  }
}

test "a move that's tried shows the medals that it would leave, with the new ones hollow" {
  set_time_limit(2m)
  seed = each(0..6)
  setup = Setup { plate: Plate.all[seed % 3], rival: none }
  (tab, moves) = (open_tab("/"), random_moves(setup.plate, u32(seed)))
  for count in 11..24 by 2 {
    game = contest_of(setup, moves[..count]).game()
    (before, after) = (Sketch(game.board.layout), Sketch(game.board.layout.after(moves[count])))
    load_game(tab, contest_of(setup, moves[..count]))
    tab.click(grid.name_of(moves[count].space))
    tab.hover(moves[count].tile.label)
    expect medals(tab) == expected_medals(after)
    expect tab.count(css(".promised")) == after.strip_kinds().size - before.strip_kinds().size
    (legs, leaks) = before.legs_and_leaks()
    expect tab.texts(css(".points")) == ["{2 * leaks}", "{3 * legs}"]
  }
}

test "the medals hang below the toenails, on any screen" {
  (width, height) = each((1920, 1080), (1280, 800), (844, 390), (320, 640))
  tab = open_game(island_game())
  tab.set_reduced_motion(true)
  tab.resize(width, height)
  toenails = tab.bounding_boxes(css(`.footing path[fill="#fbf6e9"]`))
  hung = tab.bounding_boxes(css(".medal"))
  expect toenails.size == 3 and hung.size == 4

  // A medal's ring and a nail's line lie outside their boxes, and take four units between them.
  margin = 4.0 * tab.bounding_box(css(".picture")).width / 1000.0
  expect hung.all(medal => toenails.all(nails => nails.y + nails.height + margin <= medal.y))
}
