// Finds the regions that the outlines divide the picture into.
//
// Outlines only run downward, so a region never forks or meets another. It starts at the body, at
// the sky or between the arms of a fork, and from anywhere in it there's one way back to that
// start.
import ./board { Board, Layout, Move, reads_what_is_drawn }
import ./grid { Gap, Lane, Row, Seam }
import ./plate
import ./rulebook { is_way, opens_onto }

part proofs/regions

// The bit of a seam that lies in one gap. A region is a set of patches, and is named by its start.
pub data Patch { seam: Seam, gap: Gap }

// Whether it's settled that a gap runs right through a row. No outline crosses from one space into
// the next in its row, and only one tile leaves its middle clear.
fn runs_through(layout: Layout, row: Row, gap: Gap) -> Bool {
  space = grid.space_around(row, gap) else return true
  layout.tiles[space] == some(:pair)
}

// The next patch on the way back to the start of this one's region, as far as that's been drawn.
fn step_back(layout: Layout, patch: Patch) -> Patch? {
  (seam, gap) = (patch.seam, patch.gap)
  if seam > 0 and runs_through(layout, seam - 1, gap) { return Patch { seam: seam - 1, gap } }
  if gap > 0 and layout.crossing(seam, gap - 1) == some(false) {
    return Patch { seam, gap: gap - 1 }
  }

  if seam > 0 and layout.crossing(seam, gap) == some(false) { return Patch { seam, gap: gap + 1 } }
  none
}

// The patch at which this one's region starts.
pub fn region_of(layout: Layout, patch: Patch) -> Patch {
  claim step_back(layout, result) is none
  claim result.seam <= patch.seam
  claim if patch.seam == 0 {
    plate.is_under_body(result.gap) == plate.is_under_body(patch.gap)
  }

  decreases steps_left(layout, patch)

  region_of(layout, step_back(layout, patch) else return patch)
}

// The gaps in which a region reaches the feet or the ground.
pub fn gaps_at_bottom(layout: Layout, region: Patch) -> List<Gap> {
  claim every gap: Gap {
    result.has(gap) == (region_of(layout, Patch { seam: grid.rows, gap }) == region)
  }

  var gaps = List<Gap>()
  for gap in 0..=grid.lanes {
    if region_of(layout, Patch { seam: grid.rows, gap }) == region { gaps.push(gap) }
  }

  gaps
}
