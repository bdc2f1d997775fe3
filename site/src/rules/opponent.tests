import ./board { Layout }
import ./contest { Setup }
import ./helpers { contest_of, game_coded, moves_coded, random_moves }
import ./perfect_play { lanes_between, played, winning_moves }
import ./plate { Plate }
import ./regions
import ./samples { journeymans_puzzle, masters_puzzle }

// Plays a whole game, and returns the Anatomist's lead.
fn lead_after(plate: Plate, anatomist: Int, illusionist: Int, seed: Int) -> Int {
  var game = Game(plate)
  while choose(game, if game.to_move == :anatomist { anatomist } else { illusionist }, seed)
      is some(move) {
    expect game.play(move)
  }

  game.points(:anatomist) - game.points(:illusionist)
}

test "a player that thinks beats one that guesses, from either side" {
  plate = each(Plate.three_feet, Plate.four_feet, Plate.five_feet)
  expect lead_after(plate, 500, 1, 7) > 0
  expect lead_after(plate, 1, 500, 7) < 0
}

// Who wins if both sides play perfectly: 1 for the Anatomist, -1 for the Illusionist, 0 for
// neither.
fn outcome(game: Game) -> Int {
  outcomes = game.legal_moves().filter_map(move => game.after(move)).map(next => outcome(next))
  best = if game.to_move == :anatomist { outcomes.max() } else { outcomes.min() }
  best else (game.points(:anatomist) - game.points(:illusionist)).clamp(-1, 1)
}

test "with four or five spaces left, it plays as well as trying every ending would" {
  seed = each(0..30)
  var game = Game(Plate.all[seed % 3])
  for turn in 0..space_count - 5 + seed % 2 {
    expect game.play(choose(game, 1, 100 * seed + turn) else panic("there's no move"))
  }

  move = choose(game, Level.journeyman.effort, seed) else panic("there's no move")
  expect game.after(move).map(next => outcome(next)) == outcome(game)
}

test "over a series of games, each of the weaker strengths beats the one below it" {
  set_time_limit(2m)
  (stronger, weaker) =
    each((Level.apprentice.effort, 1), (Level.journeyman.effort, Level.apprentice.effort))

  // The stronger player's lead in each game, with each side of each plate played twice.
  leads = [0, 1, 2, 3, 4, 5].flat_map(seed => {
    plate = Plate.all[seed % 3]
    [lead_after(plate, stronger, weaker, seed), -lead_after(plate, weaker, stronger, seed)]
  })

  expect leads.count(lead => lead > 0) >= 2 * leads.count(lead => lead < 0) and leads.sum() > 0
}

test "the Master plays a whole game, and beats the Apprentice from either side" {
  set_time_limit(3m)
  (master, apprentice) = (Level.master.effort, Level.apprentice.effort)
  if each(false, true) {
    expect lead_after(:five_feet, master, apprentice, 0) > 0
  } else {
    expect lead_after(:four_feet, apprentice, master, 0) < 0
  }
}

// The positions below were found by a search, and each test works out again which moves win there.

// How many of five seeds lead to one of these moves.
fn times_chosen(game: Game, moves: [Move], level: Level = :journeyman) -> Int {
  [0, 1, 2, 3, 4].count(seed => choose(game, level.effort, seed) is some(move) and moves.has(move))
}

const join_wins_with_7_left =
  "4-A22-B22-A39-B32-A15-C22-B12-A44-D63-A61-C13-B59-B63-D16-C61-A54-B44"

test "it pays for a join when nothing else would win, well before the end" {
  game = each(
    game_coded(join_wins_with_7_left),
    game_coded("5-D31-C33-B63-A11-B31-C12-D15-A33-A61-D63-D28-B53-A22-A43-B21"),
    game_coded("5-A26-B12-C25-D42-A15-D22-C42-A43-B62-C19-C64-D63-C32-A59-B51-D15"),
    game_coded("3-A53-A61-A15-D31-D24-A43-B11-D64-D54-C64-B45-D46-C45-B56"),
  )

  wins = winning_moves(game)
  expect wins.all(move => game.costs_a_join(move)) and times_chosen(game, wins) == 5
}

// The finished picture at the end of every way of playing on.
fn endings(game: Game) -> List<Layout> {
  if game.is_over() { return [game.board.layout] }
  game.legal_moves().flat_map(move => endings(played(game, move)))
}

test "the games that it plays out reach every ending, including those that need a paid join" {
  game = game_coded(join_wins_with_7_left)
  expect game.legal_moves().any(move => game.costs_a_join(move))

  var rng = random.new(1), reached = Set<Layout>()
  for _ in 0..2000 { reached.add(play_out(game, edit rng).board.layout) }

  possible = Set.of(endings(game))
  expect reached.size == possible.size and reached.keys().all(ending => possible.has(ending))
}

// Plays on to the end, and says whether a strip that scores comes down in this gap.
fn ends_with_a_strip_at(start: Game, gap: Int) -> Bool {
  var game = copy start
  while choose(game, Level.journeyman.effort, 0) is some(move) { game = played(game, move) }

  game.strips().any(strip => regions.gaps_at_bottom(game.board.layout, strip.region).has(gap))
}

test "its join keeps the sky out of a foot that's two spaces away" {
  game = game_coded(join_wins_with_7_left)
  join = choose(game, Level.journeyman.effort, 0) else panic("there's no move")
  expect join.tile.is_join() and grid.name_of(join.space) is "C3" | "D2"
  expect not ends_with_a_strip_at(played(game, join), 9)
  expect ends_with_a_strip_at(played(game, Move { ..join, tile: :pair }), 9)
}

test "it answers a join far across the board, with a move that would otherwise lose" {
  (game, last) = each(
    (game_coded("5-D29-B63-D52-D34-C53-A18-C11-C68-C34-D67-C42-D13-C26-D48-B15-A61"), "B59"),
    (game_coded("5-C14-B66-C62-D42-D31-D65-C51-A54-C43-D22-C28-B53-D59-C32-A68-D13"), "B18"),
    (game_coded("3-D24-D51-B62-D16-C32-C13-D41-C43-C24-C55-D31-A65-D66-A15-C67"), "A26"),
  )

  join = moves_coded(last)[0]
  (joined, unjoined) = (played(game, join), played(game, Move { ..join, tile: :pair }))
  (answers, usual) = (winning_moves(joined), winning_moves(unjoined))
  expect answers.all(move => lanes_between(move, join) >= 5)
  expect answers.all(move => unjoined.allows(move) and not usual.has(move))
  expect times_chosen(joined, answers) == 5 and times_chosen(unjoined, usual) == 5
}

test "it avoids the moves that would lose only to a join" {
  game = each(
    game_coded("3-D41-B64-C45-D51-A22-A44-D61-B25-A11-C63-A33-B32-C37-C15-A54"),
    game_coded("4-B63-D22-A11-A34-A54-B24-A61-B53-B43-C29-A26-C34-D59-D63-A44-B14"),
  )

  traps = game.legal_moves().map(move => played(game, move)).filter(next => {
    answers = winning_moves(next)
    not answers.is_empty() and answers.all(move => next.costs_a_join(move))
  })

  wins = winning_moves(game)
  expect traps.size == 6 and wins.size == 1 and times_chosen(game, wins) == 5
}

test "each strength finds a win that the one below it misses" {
  set_time_limit(2m)
  (puzzle, stronger, weaker) = each(
    (masters_puzzle, Level.master, Level.journeyman),
    (journeymans_puzzle, Level.journeyman, Level.apprentice),
  )

  game = game_coded(puzzle)
  wins = winning_moves(game)
  expect times_chosen(game, wins, level: stronger) == 5
  expect times_chosen(game, wins, level: weaker) < 5
}

test "a win is worth more to the search than a draw, and a draw more than a loss" (
  plate: Plate,
  seed: u32,
) {
  game = contest_of(Setup { plate }, random_moves(plate, seed)).game()
  reward = reward_for_anatomist(game)
  expect match game.leader() {
    some(:anatomist) => 0.75 < reward
    some(:illusionist) => reward < 0.25
    none => reward == 0.5
  }
}
