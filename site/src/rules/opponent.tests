import ./board { Layout }
import ./contest { Setup }
import ./helpers { contest_of, game_after, moves_listed, random_moves }
import ./perfect_play { lanes_between, played, winning_moves }
import ./plate { Plate }
import ./regions
import ./samples { journeymans_puzzle, masters_puzzle }

// Plays a whole game, and returns the Anatomist's lead.
fn lead_after(plate: Plate, anatomist: Int, illusionist: Int, seed: Int) -> Int {
  var game = Game(plate)
  while choose(game, if game.to_move == :anatomist { anatomist } else { illusionist }, seed)
      is some(move) {
    expect game.play(move)
  }

  game.points(:anatomist) - game.points(:illusionist)
}

test "a player that thinks beats one that guesses, from either side" {
  plate = each(Plate.three_feet, Plate.four_feet, Plate.five_feet)
  expect lead_after(plate, 500, 1, 7) > 0
  expect lead_after(plate, 1, 500, 7) < 0
}

// Who wins if both sides play perfectly: 1 for the Anatomist, -1 for the Illusionist, 0 for
// neither.
fn outcome(game: Game) -> Int {
  outcomes = game.legal_moves().filter_map(move => game.after(move)).map(next => outcome(next))
  best = if game.to_move == :anatomist { outcomes.max() } else { outcomes.min() }
  best else (game.points(:anatomist) - game.points(:illusionist)).clamp(-1, 1)
}

test "with four or five spaces left, it plays as well as trying every ending would" {
  seed = each(0..30)
  var game = Game(Plate.all[seed % 3])
  for turn in 0..space_count - 5 + seed % 2 {
    expect game.play(choose(game, 1, 100 * seed + turn) else panic("there's no move"))
  }

  move = choose(game, Level.journeyman.effort, seed) else panic("there's no move")
  expect game.after(move).map(next => outcome(next)) == outcome(game)
}

test "over a series of games, each of the weaker strengths beats the one below it" {
  set_time_limit(2m)
  (stronger, weaker) =
    each((Level.apprentice.effort, 1), (Level.journeyman.effort, Level.apprentice.effort))

  // The stronger player's lead in each game, with each side of each plate played twice.
  leads = [0, 1, 2, 3, 4, 5].flat_map(seed => {
    plate = Plate.all[seed % 3]
    [lead_after(plate, stronger, weaker, seed), -lead_after(plate, weaker, stronger, seed)]
  })

  expect leads.count(lead => lead > 0) >= 2 * leads.count(lead => lead < 0) and leads.sum() > 0
}

test "the Master plays a whole game, and beats the Apprentice from either side" {
  set_time_limit(3m)
  (master, apprentice) = (Level.master.effort, Level.apprentice.effort)
  if each(false, true) {
    expect lead_after(:five_feet, master, apprentice, 0) > 0
  } else {
    expect lead_after(:four_feet, apprentice, master, 0) < 0
  }
}

// The positions below were found by a search, and each test works out again which moves win there.

// How many of five seeds lead to one of these moves.
fn times_chosen(game: Game, moves: [Move], level: Level = :journeyman) -> Int {
  [0, 1, 2, 3, 4].count(seed => choose(game, level.effort, seed) is some(move) and moves.has(move))
}

const join_wins_with_7_left = `A2 ||, B2 ||, A3 /|, B3 ||, A1 \\, C2 ||, B1 ||, A4 //, D6 .|, `
  + `A6 |., C1 .|, B5 /|, B6 .|, D1 |/, C6 |., A5 //, B4 //`

test "it pays for a join when nothing else would win, well before the end" {
  game = each(
    game_after(:four_feet, join_wins_with_7_left),
    game_after(
      :five_feet,
      `D3 |., C3 .|, B6 .|, A1 |., B3 |., C1 ||, D1 \\, A3 .|, A6 |., D6 .|, `
        + `D2 |\, B5 .|, A2 ||, A4 .|, B2 |.`,
    ),
    game_after(
      :five_feet,
      `A2 |/, B1 ||, C2 \\, D4 ||, A1 \\, D2 ||, C4 ||, A4 .|, B6 ||, C1 /|, `
        + `C6 //, D6 .|, C3 ||, A5 /|, B5 |., D1 \\`,
    ),
    game_after(
      :three_feet,
      `A5 .|, A6 |., A1 \\, D3 |., D2 //, A4 .|, B1 |., D6 //, D5 //, C6 //, `
        + `B4 \\, D4 |/, C4 \\, B5 |/`,
    ),
  )

  wins = winning_moves(game)
  expect wins.all(move => game.costs_a_join(move)) and times_chosen(game, wins) == 5
}

// The finished picture at the end of every way of playing on.
fn endings(game: Game) -> List<Layout> {
  if game.is_over() { return [game.board.layout] }
  game.legal_moves().flat_map(move => endings(played(game, move)))
}

test "the games that it plays out reach every ending, including those that need a paid join" {
  game = game_after(:four_feet, join_wins_with_7_left)
  expect game.legal_moves().any(move => game.costs_a_join(move))

  var rng = random.new(1), reached = Set<Layout>()
  for _ in 0..2000 { reached.add(play_out(game, edit rng).board.layout) }

  possible = Set.of(endings(game))
  expect reached.size == possible.size and reached.keys().all(ending => possible.has(ending))
}

// Plays on to the end, and says whether a strip that scores comes down in this gap.
fn ends_with_a_strip_at(start: Game, gap: Int) -> Bool {
  var game = copy start
  while choose(game, Level.journeyman.effort, 0) is some(move) { game = played(game, move) }

  game.strips().any(strip => regions.gaps_at_bottom(game.board.layout, strip.region).has(gap))
}

test "its join keeps the sky out of a foot that's two spaces away" {
  game = game_after(:four_feet, join_wins_with_7_left)
  join = choose(game, Level.journeyman.effort, 0) else panic("there's no move")
  expect join.tile.is_join() and grid.name_of(join.space) is "C3" | "D2"
  expect not ends_with_a_strip_at(played(game, join), 9)
  expect ends_with_a_strip_at(played(game, Move { ..join, tile: :pair }), 9)
}

test "it answers a join far across the board, with a move that would otherwise lose" {
  (game, last) = each(
    (
      game_after(
        :five_feet,
        `D2 /|, B6 .|, D5 ||, D3 //, C5 .|, A1 |\, C1 |., C6 |\, C3 //, D6 \|, `
          + `C4 ||, D1 .|, C2 |/, D4 |\, B1 \\, A6 |.`,
      ),
      "B5 /|",
    ),
    (
      game_after(
        :five_feet,
        `C1 //, B6 |/, C6 ||, D4 ||, D3 |., D6 \\, C5 |., A5 //, C4 .|, D2 ||, `
          + `C2 |\, B5 .|, D5 /|, C3 ||, A6 |\, D1 .|`,
      ),
      `B1 |\`,
    ),
    (
      game_after(
        :three_feet,
        `D2 //, D5 |., B6 ||, D1 |/, C3 ||, C1 .|, D4 |., C4 .|, C2 //, C5 \\, `
          + `D3 |., A6 \\, D6 |/, A1 \\, C6 \|`,
      ),
      "A2 |/",
    ),
  )

  join = moves_listed(last)[0]
  (joined, unjoined) = (played(game, join), played(game, Move { ..join, tile: :pair }))
  (answers, usual) = (winning_moves(joined), winning_moves(unjoined))
  expect answers.all(move => lanes_between(move, join) >= 5)
  expect answers.all(move => unjoined.allows(move) and not usual.has(move))
  expect times_chosen(joined, answers) == 5 and times_chosen(unjoined, usual) == 5
}

test "it avoids the moves that would lose only to a join" {
  game = each(
    game_after(
      :three_feet,
      `D4 |., B6 //, C4 \\, D5 |., A2 ||, A4 //, D6 |., B2 \\, A1 |., C6 .|, `
        + `A3 .|, B3 ||, C3 \|, C1 \\, A5 //`,
    ),
    game_after(
      :four_feet,
      `B6 .|, D2 ||, A1 |., A3 //, A5 //, B2 //, A6 |., B5 .|, B4 .|, C2 /|, `
        + `A2 |/, C3 //, D5 /|, D6 .|, A4 //, B1 //`,
    ),
  )

  traps = game.legal_moves().map(move => played(game, move)).filter(next => {
    answers = winning_moves(next)
    not answers.is_empty() and answers.all(move => next.costs_a_join(move))
  })

  wins = winning_moves(game)
  expect traps.size == 6 and wins.size == 1 and times_chosen(game, wins) == 5
}

test "each strength finds a win that the one below it misses" {
  set_time_limit(2m)
  (puzzle, stronger, weaker) = each(
    (masters_puzzle, Level.master, Level.journeyman),
    (journeymans_puzzle, Level.journeyman, Level.apprentice),
  )

  game = game_after(:three_feet, puzzle)
  wins = winning_moves(game)
  expect times_chosen(game, wins, level: stronger) == 5
  expect times_chosen(game, wins, level: weaker) < 5
}

test "a win is worth more to the search than a draw, and a draw more than a loss" (
  plate: Plate,
  seed: u32,
) {
  game = contest_of(Setup { plate }, random_moves(plate, seed)).game()
  reward = reward_for_anatomist(game)
  expect match game.leader() {
    some(:anatomist) => 0.75 < reward
    some(:illusionist) => reward < 0.25
    none => reward == 0.5
  }
}
