// A move that's being put together. It takes a space and a tile, which may be picked in either
// order.
import ./play
import ./rules/board { Move }
import ./rules/game { Game }
import ./rules/grid { Space }
import ./rules/tile { Tile }
import ./words

pub type Pick = space(Space) | tile(Tile)

// The half of the move that has been picked.
pub var held: Pick? = none

// What the mouse or the keyboard's focus has come to, since the latest tap or hint.
var pointed: Pick? = none

// A finger can't hover, so its first tap only tries a move, and the second makes it.
pub var tapped: Move? = none

// The move that the page has hinted at. It's tried until the player points at another.
pub var hint: Move? = none

// Why the latest pick was refused.
pub var complaint = ""

pub live held_space: Space? = if @held is some(:space(space)) { space } else { none }
pub live held_tile: Tile? = if @held is some(:tile(tile)) { tile } else { none }

// The move that's being tried, which is the latest that was indicated. It may not be allowed.
pub live trial: Move? = [@pointed_move, @tapped, @hint].filter_map(move => move).first()
live pointed_move = move_with(try @pointed)

// The game as it would be after that move.
pub live preview: Game = if @trial is some(move) {
  play.game.after(move) else play.game
} else {
  play.game
}

// The move that this pick would complete.
pub fn move_with(pick: Pick) -> Move? {
  match pick {
    :space(space) => Move { space, tile: try @held_tile }
    :tile(tile) => Move { space: try @held_space, tile }
  }
}

// Whether picking this would lead anywhere.
pub fn is_possible(pick: Pick) -> Bool {
  if not play.can_move { return false }
  if move_with(pick) is some(move) { return play.game.allows(move) }
  match pick {
    :space(space) => play.game.is_open(space)
    :tile(tile) => play.game.legal_moves().any(move => move.tile == tile)
  }
}

pub fn point_at(pick: Pick) {
  @pointed = pick
  @complaint = ""
}

pub fn point_away() { @pointed = none }

pub fn choose(pick: Pick, is_touch: Bool = false) {
  if not play.can_move { return }
  if not is_possible(pick) {
    @complaint = objection_to(pick)
    @tapped = none
    return
  }

  find_hint.stop()
  @complaint = ""
  match move_with(pick) {
    some(move) if is_touch and @tapped != move => {
      point_away()
      @tapped = move
    }
    some(move) => play.make_move(move)
    none => {
      was_held = @held == pick
      drop_picks()
      if not was_held { @held = pick }
    }
  }
}

fn objection_to(pick: Pick) -> Text {
  if move_with(pick) is some(move) { return words.forecast(play.game, move) }
  match pick {
    :space(space) => words.why_closed(play.game, space)
    :tile(tile) => words.why_unplayable(play.game, tile)
  }
}

// Drops what's picked, and any hint that's on its way.
pub fn clear() {
  find_hint.stop()
  drop_picks()
}

fn drop_picks() {
  @held = none
  @tapped = none
  @hint = none
  @complaint = ""
}

// Picks the space that the Master would, and tries its tile there, unless the player picks first.
pub action find_hint() {
  skip if running

  if not play.can_move { return }
  move = await play.think(play.game, :master) else return
  drop_picks()
  point_away()
  @held = :space(move.space)
  @hint = move
}

// What was picked for one position means nothing in another, even one that came from another tab.
task clear_on_change {
  restart on play.session

  clear()

  // The ending removes the buttons, and they don't hear the pointer or the focus leave.
  if play.game.is_over() { point_away() }
}

// A button for one half of a move.
pub view PickButton(pick: Pick, children: view(), ...button) {
  <button
    class="plain"
    aria-pressed={@held == pick}
    aria-disabled={not is_possible(pick)}
    class.hinted={@hint is some(move) and pick == :tile(move.tile)}
    class.tried={
      @trial is some(move)
        and play.game.allows(move)
        and (pick == :space(move.space) or pick == :tile(move.tile))
    }
    on.click={choose(pick, is_touch: event.touch)}
    on.pointerenter={if not event.touch { point_at(pick) }}
    on.pointerleave={point_away()}
    on.focus={point_at(pick)}
    on.blur={point_away()}
    ...
  >
    children()
  </button>
}
