// The tiles that have been placed, and the two rules that say where another may go.
import json { Json }
import ./grid { Lane, Seam, Space, lane_of, row_of, side_of, space_count }
import ./plate { Plate }
import ./rulebook
import ./tile { Edge, Side, Tile }

part proofs/board

pub data Move is Json { space: Space, tile: Tile }

// Any tiles at all, on a plate. A Board is a Layout that keeps the rules.
pub data Layout { plate: Plate, tiles: [Tile?; space_count] }

// Whether an outline comes down this lane to the seam. It's none if an empty space will decide.
pub fn Layout.from_above(self, seam: Seam, lane: Lane) -> Bool? {
  space = grid.space_above(seam, lane) else return plate.body_has_outline(lane)
  (try @tiles[space]).bottom.has(side_of(row_of(space), lane))
}

// Whether an outline comes up this lane to the seam. It's none if an empty space will decide.
pub fn Layout.from_below(self, seam: Seam, lane: Lane) -> Bool? {
  space = grid.space_below(seam, lane) else return @plate.feet_have_outline(lane)
  (try @tiles[space]).top.has(side_of(row_of(space), lane))
}

// Whether an outline crosses the seam in this lane. It's none if neither side has been drawn.
pub fn Layout.crossing(self, seam: Seam, lane: Lane) -> Bool? {
  if @from_above(seam, lane) is some(has_outline) { has_outline } else { @from_below(seam, lane) }
}

// What a space's neighbors ask of one of its edges: an outline, no outline, or nothing yet.
pub data Needs { left: Bool?, right: Bool? }

pub fn Layout.needs_above(self, space: Space) -> Needs {
  Needs {
    left: @from_above(row_of(space), lane_of(space, :left)),
    right: @from_above(row_of(space), lane_of(space, :right)),
  }
}

pub fn Layout.needs_below(self, space: Space) -> Needs {
  Needs {
    left: @from_below(row_of(space) + 1, lane_of(space, :left)),
    right: @from_below(row_of(space) + 1, lane_of(space, :right)),
  }
}

fn Needs.are_met_by(self, edge: Edge) -> Bool {
  @left != some(not edge.has(:left)) and @right != some(not edge.has(:right))
}

// Whether a tile's outlines would meet those of all its neighbors, and leave none of theirs loose.
pub fn Layout.fits(self, space: Space, tile: Tile) -> Bool {
  @needs_above(space).are_met_by(tile.top) and @needs_below(space).are_met_by(tile.bottom)
}

pub spec fn Layout.outlines_meet(self) -> Bool {
  every seam: Seam, lane: Lane {
    if @from_above(seam, lane) is some(above) and @from_below(seam, lane) is some(below) {
      above == below
    }
  }
}

pub spec fn Layout.has_a_tile_for(self, space: Space) -> Bool {
  any tile: Tile { @fits(space, tile) }
}

pub fn Layout.after(self, move: Move) -> Layout {
  claim result.plate == @plate and result.tiles[move.space] == some(move.tile)
  claim every space: Space { space == move.space or result.tiles[space] == @tiles[space] }

  var tiles = copy @tiles
  tiles[move.space] = move.tile
  Layout { plate: @plate, tiles }
}

// Returns an empty neighbor that this move would leave with no tile to fit it. Every tile has an
// outline at both edges, so that's one whose two lanes would both be bare at the same edge.
fn Layout.stranded_by(self, move: Move) -> Space? {
  if @stranded_above(move) is some(space) { space } else { @stranded_below(move) }
}

fn Layout.stranded_above(self, move: Move) -> Space? {
  lane = lane_of(move.space, try move.tile.top.bare_side())
  neighbor = try grid.space_above(row_of(move.space), lane)
  needs = @needs_below(neighbor)
  if @tiles[neighbor] is none and needs.has_a_bare_lane() { neighbor } else { none }
}

fn Layout.stranded_below(self, move: Move) -> Space? {
  lane = lane_of(move.space, try move.tile.bottom.bare_side())
  neighbor = try grid.space_below(row_of(move.space) + 1, lane)
  needs = @needs_above(neighbor)
  if @tiles[neighbor] is none and needs.has_a_bare_lane() { neighbor } else { none }
}

fn Needs.has_a_bare_lane(self) -> Bool { @left == some(false) or @right == some(false) }

pub fn Needs.has_an_outline(self) -> Bool { @left == some(true) or @right == some(true) }

pub type Misfit = taken | mismatch | strands(Space)

pub type Board { pub readonly layout: Layout }
  // Outlines always meet across tile edges.
  claim @layout.outlines_meet()
  // Every empty space has a tile that fits its neighbors.
  claim every space: Space {
    if @layout.tiles[space] is none { @layout.has_a_tile_for(space) }
  }

pub fn Board.new(plate: Plate) -> Board {
  claim result.layout.plate == plate and every tile in result.layout.tiles { tile is none }

  Board { layout: Layout { plate, tiles: [none; space_count] } }
}

// Says why a tile can't go in a space, or returns none if it can.
pub fn Board.misfit(self, move: Move) -> Misfit? {
  spec after = @layout.after(move)
  claim (result is none)
    == (@layout.tiles[move.space] is none and after.outlines_meet() and every space: Space {
      if after.tiles[space] is none { after.has_a_tile_for(space) }
    })

  if @layout.tiles[move.space] is not none { return :taken }
  if not @layout.fits(move.space, move.tile) { return :mismatch }
  :strands(try @layout.stranded_by(move))
}

pub fn Board.place(edit self, move: Move) {
  require @misfit(move) is none
  claim @layout == (old @layout).after(move)

  @layout = @layout.after(move)
}
