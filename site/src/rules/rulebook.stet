// The rules as README.md gives them, in the words that the claims use. They're worked out from the
// tiles and the plate, and not by the code's helpers, so a slip in a helper can't change its claim
// as well. `Layout.after` is the one exception, and has a claim of its own.
import ./board { Layout, Move }
import ./grid { Gap, Lane, Row, Seam, Space }
import ./plate
import ./regions { Patch }
import ./tile { Edge, Tile }

// Where a lane lies in a row: in one half of a space, or in the margin that the bricks leave over.
pub spec fn is_margin(row: Row, lane: Lane) -> Bool {
  lane == if row % 2 == 0 { 12 } else { 0 }
}

pub spec fn is_left_half(row: Row, lane: Lane) -> Bool { lane % 2 == row % 2 }

pub spec fn space_over(row: Row, lane: Lane) -> Space {
  require not is_margin(row, lane)

  6 * row + (lane - row % 2) / 2
}

spec fn has_outline(edge: Edge, is_left: Bool) -> Bool {
  edge != if is_left { Edge.right } else { Edge.left }
}

// Whether what's drawn above a seam ends with an outline in this lane. It's none under an empty
// space.
pub spec fn drawn_above(layout: Layout, seam: Seam, lane: Lane) -> Bool? {
  if seam == 0 { return plate.body_has_outline(lane) }
  if is_margin(seam - 1, lane) { return drawn_above(layout, seam - 1, lane) }
  tile = try layout.tiles[space_over(seam - 1, lane)]
  has_outline(tile.bottom, is_left_half(seam - 1, lane))
}

// Whether what's drawn below a seam begins with an outline in this lane. It's none over an empty
// space.
pub spec fn drawn_below(layout: Layout, seam: Seam, lane: Lane) -> Bool? {
  decreases 4 - seam

  if seam == 4 { return layout.plate.feet_have_outline(lane) }
  if is_margin(seam, lane) { return drawn_below(layout, seam + 1, lane) }
  tile = try layout.tiles[space_over(seam, lane)]
  has_outline(tile.top, is_left_half(seam, lane))
}

// Outlines always meet across tile edges.
pub spec fn outlines_meet(layout: Layout) -> Bool {
  every seam: Seam, lane: Lane {
    if drawn_above(layout, seam, lane) is some(above)
        and drawn_below(layout, seam, lane) is some(below) {
      above == below
    }
  }
}

// A tile fits a space if the outlines would all meet with it there.
pub spec fn has_a_tile_for(layout: Layout, space: Space) -> Bool {
  any tile: Tile { outlines_meet(layout.after(Move { space, tile })) }
}

pub spec fn every_space_has_a_tile(layout: Layout) -> Bool {
  every space: Space {
    if layout.tiles[space] is none { has_a_tile_for(layout, space) }
  }
}

// A move must leave the outlines meeting, and every empty space with a tile that fits.
pub spec fn can_take(layout: Layout, move: Move) -> Bool {
  layout.tiles[move.space] is none
    and outlines_meet(layout.after(move))
    and every_space_has_a_tile(layout.after(move))
}

// A tile must extend an outline, so one has to have come down or up to its space.
pub spec fn is_reached(layout: Layout, space: Space) -> Bool {
  any row: Row, lane: Lane {
    not is_margin(row, lane)
      and space_over(row, lane) == space
      and (drawn_above(layout, row, lane) == some(true)
        or drawn_below(layout, row + 1, lane) == some(true))
  }
}

spec fn is_join(tile: Tile) -> Bool {
  tile is :merge_left | :merge_right | :fork_left | :fork_right
}

// A join is free in a space where no other kind of tile could go.
pub spec fn is_paid_join(layout: Layout, move: Move) -> Bool {
  is_join(move.tile) and any tile: Tile {
    not is_join(tile) and can_take(layout, Move { space: move.space, tile })
  }
}

pub spec fn is_legal(layout: Layout, joins_left: Int, move: Move) -> Bool {
  can_take(layout, move)
    and is_reached(layout, move.space)
    and (joins_left > 0 or not is_paid_join(layout, move))
}

pub spec fn lacks_only_a_join(layout: Layout, joins_left: Int, move: Move) -> Bool {
  not is_legal(layout, joins_left, move) and is_legal(layout, joins_left + 1, move)
}

// Whether the tiles show that no outline crosses a seam in this lane.
pub spec fn is_bare(layout: Layout, seam: Seam, lane: Lane) -> Bool {
  drawn_above(layout, seam, lane) == some(false) or drawn_below(layout, seam, lane) == some(false)
}

// Whether no outline crosses a gap on its way through a row. None goes from one space into the
// next, and one that bends or joins crosses the middle of its own. An empty space might get such a
// tile.
pub spec fn is_clear(layout: Layout, row: Row, gap: Gap) -> Bool {
  if gap == 13 or is_margin(row, gap) or is_left_half(row, gap) { return true }
  layout.tiles[space_over(row, gap)] is some(:pair | :straight_left | :straight_right)
}

// Whether `to` is just right of `from`, or just below it, with no outline between them.
pub spec fn opens_onto(layout: Layout, from: Patch, to: Patch) -> Bool {
  if to.seam == from.seam and to.gap == from.gap + 1 { return is_bare(layout, from.seam, from.gap) }
  to.gap == from.gap and to.seam == from.seam + 1 and is_clear(layout, from.seam, from.gap)
}

// A way that crosses no outline.
pub spec fn is_way(layout: Layout, way: [Patch]) -> Bool {
  every i in 1..way.size {
    opens_onto(layout, way[i - 1], way[i]) or opens_onto(layout, way[i], way[i - 1])
  }
}
