// The game that's being played, and any that are set aside. They're kept in the browser, so they
// outlast a reload.
import storage
import tab
import ./rules/board { Move }
import ./rules/contest { Contest, Setup }
import ./rules/game { Game }
import ./rules/opponent { Level }
import ./rules/session { Session }
import ./worker_supply

live saved = storage.slot("how-many-legs", Session(Contest(Setup {})), from_text: Session.from_text)

pub live session = @saved.value
pub live contest = @session.current()
pub live game = @contest.game()

pub live can_move = @contest.is_a_persons_turn()
pub live is_rivals_turn = not @game.is_over() and not @can_move

// A browser may load a page ahead of time and never show it, so until then it changes nothing.
pub var has_been_shown = false

task wait_to_be_shown {
  await until tab.visible

  // It may not have heard what other tabs saved meanwhile.
  @saved.read_again()
  @has_been_shown = true
}

// If another tab has changed any game since this one last heard, this one catches up instead.
fn save(next: Session) {
  shown = @session
  @saved.change(newest => if newest == shown { newest = next })
}

pub fn start(setup: Setup) { save(@session.with_new_game(setup)) }

pub fn play_on_from(count: Size) { save(@session.played_on_from(count)) }

pub fn take_up(sent: Contest) { save(@session.with_link(sent)) }

pub fn make_move(move: Move) {
  if @session.after(move) is some(next) { save(next) }
}

pub fn finish() {
  if @session.finished() is some(next) { save(next) }
}

pub live can_undo = @session.undone() is not none

pub fn undo() {
  if @session.undone() is some(earlier) { save(earlier) }
}

// A move is dropped if this tab was behind on any game, so a change to any starts it again.
task answer {
  run while @has_been_shown and @is_rivals_turn
  restart on @session

  level = @contest.setup.rival else return

  // The pause lets a person see their own tile land first.
  await sleep(700ms)
  if await think(@game, level) is some(move) { make_move(move) }
}

pub fn think(position: Game, level: Level) -> Move? {
  seed = Random.below(1_000_000_000)
  await worker_supply.work_out(() => opponent.choose(position, level.effort, seed))
}
