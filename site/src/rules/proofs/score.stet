// Proves that a score can't be disputed or taken back.
part of score

// No region could be scored two ways. So a leg never leaks, and a leak is never also a leg.
pub proof fn kind_is_unique(board: Board, region: Patch, one: StripKind, other: StripKind) {
  require deserves(board.layout, region, one) and deserves(board.layout, region, other)
  claim one == other

  prove every left: Gap, right: Gap {
    if left < right
        and region_of(board.layout, Patch { seam: rows, gap: left })
          == region_of(board.layout, Patch { seam: rows, gap: right }) {
      board.layout.plate.is_over_foot(left) == board.layout.plate.is_over_foot(right)
    }
  } by {
    lands_on_one_thing(board, left, right)
  }
}

proof fn lands_on_one_thing(board: Board, left: Gap, right: Gap) {
  require left < right
  require region_of(board.layout, Patch { seam: rows, gap: left })
    == region_of(board.layout, Patch { seam: rows, gap: right })
  claim board.layout.plate.is_over_foot(left) == board.layout.plate.is_over_foot(right)

  prove every lane in left..right { not board.layout.plate.feet_have_outline(lane) } by {
    regions.region_is_unbroken(board, rows, left, right, lane)
  }
}

// A region that has scored keeps its kind, whatever is played next.
pub proof fn kind_is_final(board: Board, move: Move, region: Patch, kind: StripKind) {
  require board.misfit(move) is none and deserves(board.layout, region, kind)
  claim deserves(board.layout.after(move), region, kind)

  prove every patch: Patch {
    if region_of(board.layout, patch) == region {
      region_of(board.layout.after(move), patch) == region
    }
  } by {
    regions.region_is_kept(board, move, patch)
  }
}

// So every strip is still listed after the next move.
pub proof fn strips_are_kept(board: Board, next: Board, move: Move) {
  require board.misfit(move) is none and next.layout == board.layout.after(move)
  claim every strip in strips(board.layout) { strips(next.layout).has(strip) } by {
    kind_is_final(board, move, strip.region, strip.kind)
    if strips(next.layout).first_where(later => later.region == strip.region) is some(later) {
      kind_is_unique(next, strip.region, strip.kind, later.kind)
    }
  }
}

// A stump makes one leg at most, however it's forked.
pub proof fn at_most_four_legs(layout: Layout) {
  claim strips(layout).count(strip => strip.kind == :leg) <= 4

  legs = strips(layout).filter(strip => strip.kind == :leg)
  prove every leg in legs { leg.region.seam == 0 and leg.region.gap is 1 | 4 | 8 | 11 }
  pigeonhole(legs, leg => leg.region.gap, [1, 4, 8, 11])
}
