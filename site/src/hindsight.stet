// Looking back over a finished game. None of this is saved.
import ./play
import ./rules/board { Move }
import ./rules/foresight { Outlook, Slip, tiles_to_be_sure }
import ./rules/game { Game }
import ./rules/grid { space_count }
import ./rules/score { Player }
import ./rules/session { Session }
import ./worker_supply

pub type Step = first | back | forward | last

// It's kept with the games that it began on, so that it can't be shown over any others.
data Visit { session: Session, count: Size, hint: Move? = none }

var visit: Visit? = none

pub live is_open = @visit is some(visit) and visit.session == play.session

// The position that's being looked back at. These are none while it's closed.
pub live tile_count: Size? = if @is_open { @visit?.count } else { none }
pub live past_game: Game? = play.contest.game_after(try @tile_count)

pub fn open() {
  if play.game.is_over() { @visit = Visit { session: play.session, count: space_count } }
}

pub fn close() {
  find_hint.stop()
  @visit = none
}

// It stays closed, even if the change is undone.
task close_on_change {
  restart on play.session

  if not @is_open { close() }
}

// Returns none if the step leads nowhere.
pub fn count_after(step: Step) -> Size? {
  now = try @tile_count
  count = match step {
    :first => 0
    :back => now - 1
    :forward => now + 1
    :last => space_count
  }

  if count != now and 0 <= count <= space_count { count } else { none }
}

pub fn take_step(step: Step) {
  count = count_after(step) else return
  find_hint.stop()
  @visit = Visit { session: play.session, count }
}

pub live is_unfinished = @tile_count is some(count) and count < space_count
pub live hint: Move? = if @is_open { @visit?.hint } else { none }

// The position as it would be after the hint.
pub live preview: Game? = if @hint is some(move) {
  @past_game?.after(move) else panic("a hint isn't legal")
} else {
  @past_game
}

// Finds a move for whoever was to play, unless the person steps away first.
pub action find_hint() {
  skip if running

  if not @is_unfinished { return }
  (asked, game) = (@visit else return, @past_game else return)
  move = if asked.count < tiles_to_be_sure {
    await play.think(game, :master)
  } else {
    some(await worker_supply.work_out(() => Outlook(game).move))
  }

  @visit = Visit { ..asked, hint: move }
}

// Each is filed under its own position, so one that comes late can't be shown for another.
var outlooks = Map<Game, Outlook>()

// Works back from the end, as the person does. Stepping never interrupts it.
task judge_the_game {
  run while @is_open

  @outlooks.clear()
  contest = play.contest
  for count in reverse tiles_to_be_sure..space_count {
    game = contest.game_after(count)
    outlook = await worker_supply.work_out(() => Outlook(game))
    @outlooks[outlook.game] = outlook
  }
}

pub type Judgment = too_early | pending | sure(winner: Player?, slip: Slip?) | finished

pub live judgment: Judgment? = judge(try @past_game, try @tile_count)

// A verdict waits for the one before it, or a slip would look like a good move in the meantime.
fn judge(game: Game, count: Size) -> Judgment {
  if count == space_count { return :finished }
  if count < tiles_to_be_sure { return :too_early }
  now = @outlooks.get(game) else return :pending
  if count == tiles_to_be_sure { return :sure(now.winner, none) }
  before = @outlooks.get(play.contest.game_after(count - 1)) else return :pending
  :sure(now.winner, foresight.slip_between(before, now))
}
