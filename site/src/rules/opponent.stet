// The page's own player. It grows a tree of promising moves, and judges each position by playing it
// out at random and tracing every region of the finished picture. It keeps no regions from one
// position to the next, so it sees what a join does to strips on the far side of the board.
import random { Rng }
import ./board { Move }
import ./game { Game }
import ./grid { Space, space_count }
import ./score { Player }
import ./tile { Tile }

// `effort` is the number of games that it plays out for each move.
pub table Level | label: Str   | effort: Int {
  apprentice    | "Apprentice" | 150
  journeyman    | "Journeyman" | 1_200
  master        | "Master"     | 20_000
}

// Each strength looks several times as hard as the one before.
claim 1 < Level.apprentice.effort
  and 5 * Level.apprentice.effort <= Level.journeyman.effort
  and 5 * Level.journeyman.effort <= Level.master.effort

// A position gets branches of its own once it has been played out this often.
const visits_before_branching = 4

// How much the search favors moves that it has seldom tried.
const curiosity = 0.5

// `reward` is the total over all visits, for the player who made the move.
type Branch { move: Move, visits: Int = 0, reward: F64 = 0.0, replies: List<Branch> = [] }

// The same seed always gives the same move.
pub fn choose(game: Game, effort: Int, seed: Int) -> Move? {
  claim (result is none) == game.is_over()
  claim if result is some(move) { game.allows(move) }

  moves = game.legal_moves()
  if moves.is_empty() { return none }
  moves[moves.find(search(game, effort, seed)) else panic("the search made up a move")]
}

fn search(game: Game, effort: Int, seed: Int) -> Move {
  var rng = random.new(seed)
  var branches = branches_of(game, edit rng)
  for visits in 0..effort { _ = explore(edit branches, visits, game, edit rng) }

  best = branches.max_by(branch => (branch.visits, branch.reward)) else panic("there's no move")
  best.move
}

// They're shuffled, so that a short search doesn't favor the top left corner.
fn branches_of(game: Game, edit rng: Rng) -> List<Branch> {
  // No move is overlooked, for either side. That includes every join.
  claim every move: Move {
    result.any(branch => branch.move == move) == game.allows(move)
  }

  var branches = game.legal_moves().map(move => Branch { move })
  rng.shuffle(edit branches)
  branches
}

// Follows one of the branches to the end of a game, and returns the Anatomist's reward.
fn explore(edit branches: List<Branch>, visits: Int, game: Game, edit rng: Rng) -> F64 {
  log_visits = F64(visits + 1).ln()
  chosen = branches.find_max_by(branch => branch.promise(log_visits)) else panic("there's no move")
  edit branch = branches[chosen]
  mover = game.to_move
  next = game.after(branch.move) else panic("a branch isn't a legal move")
  if branch.visits == visits_before_branching { branch.replies = branches_of(next, edit rng) }

  reward = if branch.replies.is_empty() {
    reward_for_anatomist(play_out(next, edit rng))
  } else {
    explore(edit branch.replies, branch.visits, next, edit rng)
  }

  branch.visits += 1
  branch.reward += if mover == :anatomist { reward } else { 1.0 - reward }
  reward
}

fn Branch.promise(self, log_visits: F64) -> F64 {
  if @visits == 0 { return 1000.0 }
  @reward / F64(@visits) + curiosity * (log_visits / F64(@visits)).sqrt()
}

// Finishes a game at random. Guessing moves until one is allowed is much quicker than listing them.
fn play_out(start: Game, edit rng: Rng) -> Game {
  var game = copy start
  var empty = List<Space>()
  for space, tile in game.board.layout.tiles {
    if tile is none { empty.push(space) }
  }

  while not empty.is_empty() {
    at = rng.below(empty.size)
    if game.play(Move { space: empty[at], tile: Tile.all[rng.below(Tile.all.size)] }) {
      _ = empty.swap_remove(at)
    }
  }

  game
}

// Winning matters most, but the margin counts too, so that it plays on when the game is decided.
fn reward_for_anatomist(game: Game) -> F64 {
  strips = game.strips()
  lead = score.points_for(:anatomist, strips) - score.points_for(:illusionist, strips)
  0.5 + 0.25 * F64(lead.clamp(-1, 1)) + 0.025 * F64(lead)
}
