// A move that's being put together. It takes a space and a tile, which may be picked in either
// order.
import ./play
import ./rules/board { Move }
import ./rules/grid { Space }
import ./rules/tile { Tile }
import ./words

pub type Pick = space(Space) | tile(Tile)

// The half of the move that has been picked.
pub var held: Pick? = none

// Why the latest pick was refused.
pub var complaint = ""

pub live held_space: Space? = if @held is some(:space(space)) { space } else { none }
pub live held_tile: Tile? = if @held is some(:tile(tile)) { tile } else { none }

// The move that this pick would complete.
pub fn move_with(pick: Pick) -> Move? {
  match pick {
    :space(space) => Move { space, tile: try @held_tile }
    :tile(tile) => Move { space: try @held_space, tile }
  }
}

// Whether picking this would lead anywhere.
pub fn is_possible(pick: Pick) -> Bool {
  if not play.can_move { return false }
  if move_with(pick) is some(move) { return play.game.allows(move) }
  match pick {
    :space(space) => play.game.is_open(space)
    :tile(tile) => play.game.legal_moves().any(move => move.tile == tile)
  }
}

pub fn choose(pick: Pick) {
  if not play.can_move { return }
  if not is_possible(pick) {
    @complaint = objection_to(pick)
  } else if move_with(pick) is some(move) {
    play.make_move(move)
    clear()
  } else {
    @held = if @held == pick { none } else { pick }
    @complaint = ""
  }
}

fn objection_to(pick: Pick) -> Text {
  if move_with(pick) is some(move) { return words.forecast(play.game, move) }
  match pick {
    :space(space) => words.why_closed(play.game, space)
    :tile(tile) => words.why_unplayable(play.game, tile)
  }
}

pub fn clear() {
  @held = none
  @complaint = ""
}
