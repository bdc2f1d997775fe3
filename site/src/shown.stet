// The position that's on the page, and its hint. While looking back they come from hindsight.stet,
// and otherwise from play.stet and hand.stet. Whatever shows them asks here, and needn't know
// which.
import ./hand
import ./hindsight
import ./play
import ./rules/board { Move }
import ./rules/game { Game }

pub live tile_count: Size = hindsight.tile_count else play.contest.moves.size
pub live game: Game = hindsight.past_game else play.game
pub live latest_move: Move? = play.contest.moves[..@tile_count].last()

// That position as it would be after the move that's tried or hinted.
pub live preview: Game = hindsight.preview else hand.preview

pub live hint: Move? = if hindsight.is_open { hindsight.hint } else { hand.hint }
pub live can_hint = if hindsight.is_open { hindsight.is_unfinished } else { play.can_move }

pub live is_finding_hint = if hindsight.is_open {
  hindsight.find_hint.running
} else {
  hand.find_hint.running
}

pub fn find_hint() {
  if hindsight.is_open { hindsight.find_hint() } else { hand.find_hint() }
}
