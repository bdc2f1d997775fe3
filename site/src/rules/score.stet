// Scores each region by what it touches.
import ./board { Board, Layout, Move }
import ./grid { Gap, lanes, rows }
import ./plate
import ./regions { Patch, region_of }

part proofs/score

pub table Player | title: Str {
  anatomist      | "Anatomist"
  illusionist    | "Illusionist"
}

pub fn Player.other(self) -> Player {
  claim result != self

  if self == :anatomist { :illusionist } else { :anatomist }
}

// A leg is worth more than a leak, since there's only one way to make it, and two ways to leak.
pub table StripKind | player: Player | points: Int {
  leg               | :anatomist     | 3
  sky_in_foot       | :illusionist   | 2
  body_in_ground    | :illusionist   | 2
}

// A region that scores.
pub data Strip { region: Patch, kind: StripKind }

// What a region is, if it runs from one gap at the top of the grid to another at the bottom.
fn kind_for(layout: Layout, top: Gap, bottom: Gap) -> StripKind? {
  match (plate.is_under_body(top), layout.plate.is_over_foot(bottom)) {
    (true, true) => :leg
    (true, false) => :body_in_ground
    (false, true) => :sky_in_foot
    (false, false) => none
  }
}

// Lists the regions that score, from left to right.
pub fn strips(layout: Layout) -> List<Strip> {
  // No region is scored twice.
  claim every later in 0..result.size {
    every earlier in 0..later { result[earlier].region != result[later].region }
  }

  // Each strip is the kind that its region deserves.
  claim every strip in result { deserves(layout, strip.region, strip.kind) }

  // No region that should score is left out.
  claim every region: Patch, kind: StripKind {
    if deserves(layout, region, kind) {
      any strip in result { strip.region == region }
    }
  }

  var found = List<Strip>()
  for bottom in 0..lanes + 1 {
    invariant every gap in 0..bottom {
      start = region_of(layout, Patch { seam: rows, gap })
      if start.seam == 0 and kind_for(layout, start.gap, gap) is not none {
        any strip in found { strip.region == start }
      }
    }

    region = region_of(layout, Patch { seam: rows, gap: bottom })
    if region.seam > 0 or found.any(strip => strip.region == region) { continue }
    if kind_for(layout, region.gap, bottom) is some(kind) { found.push(Strip { region, kind }) }
  }

  found
}

spec fn deserves(layout: Layout, region: Patch, kind: StripKind) -> Bool {
  match kind {
    :leg => touches_top(layout, region, true) and touches_bottom(layout, region, true)
    :sky_in_foot => touches_top(layout, region, false) and touches_bottom(layout, region, true)
    :body_in_ground => touches_top(layout, region, true) and touches_bottom(layout, region, false)
  }
}

// Whether a region touches the body, or else the sky.
spec fn touches_top(layout: Layout, region: Patch, is_body: Bool) -> Bool {
  any gap: Gap {
    region_of(layout, Patch { seam: 0, gap }) == region and plate.is_under_body(gap) == is_body
  }
}

// Whether a region touches a foot, or else the ground.
spec fn touches_bottom(layout: Layout, region: Patch, is_foot: Bool) -> Bool {
  any gap: Gap {
    region_of(layout, Patch { seam: rows, gap }) == region
      and layout.plate.is_over_foot(gap) == is_foot
  }
}

pub fn points_for(player: Player, scored: [Strip]) -> Int {
  claim result == match player {
    :anatomist => 3 * scored.count(strip => strip.kind == :leg)
    :illusionist => 2 * scored.count(strip => strip.kind != :leg)
  }

  scored.sum(strip => if strip.kind.player == player { strip.kind.points } else { 0 })
}

// Both players' points.
pub data Totals { anatomist: Int, illusionist: Int }

pub fn Totals.new(layout: Layout) -> Totals {
  scored = strips(layout)
  Totals {
    anatomist: points_for(:anatomist, scored),
    illusionist: points_for(:illusionist, scored),
  }
}

pub fn Totals.points(self, player: Player) -> Int {
  if player == :anatomist { @anatomist } else { @illusionist }
}

// Returns none if the points are level.
pub fn Totals.leader(self) -> Player? {
  Player.all.first_where(player => @points(player) > @points(player.other()))
}
