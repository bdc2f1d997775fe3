import ./contest { Setup }
import ./helpers { contest_of, move_at, moves_coded, random_moves }
import ./perfect_play { final_scores, played, winner_of }
import ./plate { Plate }
import ./samples { apprentice_game, island_game, seesaw_game }

fn totals(anatomist: Int, illusionist: Int) -> Totals? { Totals { anatomist, illusionist } }

test "a score can be settled while some of its points are still to come" {
  expect settled_score(seesaw_game(17).game()) is none
  expect seesaw_game(18).game().totals() == totals(6, 2)
  expect settled_score(seesaw_game(18).game()) == totals(6, 4)
  expect settled_score(apprentice_game().game()) == totals(3, 2)
}

test "a score isn't settled while a last join could change it" {
  expect settled_score(island_game(18).game()) is none
    and settled_score(island_game(19).game()) is none
  expect settled_score(played(island_game(19).game(), move_at("B2", :fork_right))) == totals(6, 2)
  expect settled_score(island_game(20).game()) == totals(6, 4)
}

test "the verdict swings back and forth in the seesaw game" {
  winners = List.filled_by(14, i => Outlook(seesaw_game(10 + i).game()).winner)
  expect winners.map(winner => winner?.title else "draw").map(word => word.first_bytes(1)).join("")
    == "dAIAIIIAAAAAAA"
  expect moves_coded("C34-C44-D33-D44").has(Outlook(seesaw_game(10).game()).move)
  expect moves_coded("C54-C65").has(Outlook(seesaw_game(16).game()).move)
}

fn position(seed: Int, count: Int) -> Game {
  plate = Plate.all[seed % 3]
  contest_of(Setup { plate }, random_moves(plate, u32(seed))[..count]).game()
}

test "a score is settled exactly when trying every ending gives just one" {
  game = position(each(0..30), each(15, 16, 19))
  expect settled_score(game) == if final_scores(game) is [only] { some(only) } else { none }
}

test "the verdict is that of trying every ending, and its move keeps it" {
  game = position(each(0..30), each(15, 16, 23))
  outlook = Outlook(game)
  expect outlook.winner == winner_of(game)
  expect winner_of(played(game, outlook.move)) == outlook.winner
}

// So there's no need to judge it.
test "the last tile is never a choice" { expect position(each(0..30), 23).legal_moves().size == 1 }
