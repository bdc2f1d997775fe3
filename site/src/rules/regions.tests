import ./helpers { board_drawn, random_boards }
import ./plate { Plate }
import ./sketch { Cell, Sketch }

// The regions along a seam, each shown by the gap at which it starts, or by * if that's lower down.
fn starts(board: Board, seam: Seam) -> Text {
  List
    .filled_by(grid.lanes + 1, gap => {
      start = region_of(board.layout, Patch { seam, gap })
      if start.seam == 0 { "{start.gap}" } else { "*" }
    })
    .join(" ")
}

test "each stump, and each piece of sky, starts one region" {
  expect starts(Board(:four_feet), 0) == "0 1 1 3 4 4 6 6 8 8 10 11 11 13"
}

test "a bend moves the border between two regions" {
  expect starts(board_drawn(:four_feet, [`\\`]), 1).starts_with("0 0 1 ")
  expect starts(board_drawn(:four_feet, ["|."]), 1).starts_with("0 1 1 ")
}

test "a pair lets the region between them through, and a merge ends it" {
  expect starts(board_drawn(:four_feet, ["|. ||"]), 1).starts_with("0 1 1 3 4 ")
  expect starts(board_drawn(:four_feet, ["|. |/"]), 1).starts_with("0 1 1 4 4 ")
}

test "a fork starts a region of its own" {
  expect starts(board_drawn(:four_feet, [`|\`]), 1).starts_with("0 * 1 ")
}

// The patches that a flooded region covers. A seam runs just under lines 0, 3, 6, 9 and 12, and a
// patch is read from the line under it only if there's an empty space above.
fn patches_of(picture: Sketch, cells: [Cell]) -> List<Patch> {
  cells.filter(cell => cell.x % 2 == 0).filter_map(cell => {
    is_on_seam = cell.y % 3 == 0 or (cell.y % 3 == 1 and picture.at(cell.x, cell.y - 1) == '?')
    if is_on_seam { Patch { seam: cell.y / 3, gap: cell.x / 2 } } else { none }
  })
}

test "at every stage, the regions are those that flooding a picture gives" (
  plate: Plate,
  seed: u32,
) {
  for board in random_boards(plate, seed) {
    picture = Sketch(board.layout)
    var names = Set<Patch>(), patch_count = 0
    for region in picture.regions() {
      patches = patches_of(picture, region.cells)
      name = region_of(board.layout, patches[0])
      expect patches.all(patch => region_of(board.layout, patch) == name) and not names.has(name)
      names.add(name)
      patch_count += patches.size
    }

    expect patch_count == 5 * 14
  }
}
