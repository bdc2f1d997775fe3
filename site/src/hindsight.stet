// Looking back over a finished game. None of this is saved.
import ./play
import ./rules/board { Move }
import ./rules/game { Game }
import ./rules/grid { space_count }
import ./rules/session { Session }

pub type Step = first | back | forward | last

// It's kept with the games that it began on, so that it can't be shown over any others.
data Visit { session: Session, count: Size }

var visit: Visit? = none

pub live is_open = @visit is some(visit) and visit.session == play.session

// The position that's on the page, whether or not that's an earlier one.
pub live shown_count: Size = match @visit {
  some(visit) if @is_open => visit.count
  else => play.contest.moves.size
}

pub live shown_game: Game = if @is_open { play.contest.game_after(@shown_count) } else { play.game }
pub live latest_move: Move? = play.contest.moves[..@shown_count].last()

pub fn open() {
  if play.game.is_over() { @visit = Visit { session: play.session, count: space_count } }
}

pub fn close() { @visit = none }

// It stays closed, even if the change is undone.
task close_on_change {
  restart on play.session

  if not @is_open { close() }
}

// Returns none if the step leads nowhere.
pub fn count_after(step: Step) -> Size? {
  count = match step {
    :first => 0
    :back => @shown_count - 1
    :forward => @shown_count + 1
    :last => space_count
  }

  if @is_open and count != @shown_count and 0 <= count <= space_count { count } else { none }
}

pub fn take_step(step: Step) {
  if count_after(step) is some(count) { @visit = Visit { session: play.session, count } }
}
