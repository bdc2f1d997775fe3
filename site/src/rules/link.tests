import json
import ./helpers { contest_of, move_at, random_moves }
import ./samples {
  apprentice_code, apprentice_game, island_code, island_game, seesaw_code, seesaw_game,
}

expect code_of(:five_feet, []) == "5"
expect code_of(:four_feet, [move_at("A1", :bend_right), move_at("D6", :pair)]) == "4-A15-D62"

test "a game is written as its feet and its tiles, and read in either case" {
  (contest, code) = each(
    (seesaw_game(), seesaw_code()),
    (island_game(), island_code()),
    (apprentice_game(), apprentice_code()),
  )
  expect code_of(contest.setup.plate, contest.moves) == code
  expect read(code)?.moves == contest.moves and read(code.lower_ascii()) == read(code)
}

test "any position is read back, for two people, with all its tiles inherited" (
  plate: Plate,
  seed: u32,
  count: u8,
) {
  moves = random_moves(plate, seed)[..count % 25]
  expect read(code_of(plate, moves))
    == contest_of(Setup { plate, rival: none }, moves).branch_at(moves.size)
}

test "a code that isn't in the form is refused" {
  code = each(
    "",
    "2",
    "6",
    "04",
    "+4",
    "4 ",
    "4-",
    "A15",
    "-A15",
    "4A15-",
    "4-A15-",
    "4-A15-A2",
    "4-A155",
    "4-E11",
    "4-e11",
    "4-@11",
    "4-A01",
    "4-A71",
    "4-A10",
    "4-A1:",
    "4,A15",
    "4--A1",
    "4-Á5",
    "é-A1",
  )

  expect read(code) is none
}

test "a code is refused if the rules refuse one of its moves" {
  (allowed, refused) = each(
    ("4-A15", "-A15"),              // The space is taken.
    ("4", "-A12"),                  // The outlines don't meet.
    ("4", "-C31"),                  // No outline has reached it.
    ("4-A11", "-A27"),              // It leaves B1 with no tile.
    ("4-A39-A11-A49-A61", "-A59"),  // It's a third join.
    (seesaw_code(), "-A15"),        // The board is full.
  )

  expect read(allowed) is not none and read(allowed + refused) is none
}

// All that can be done with a link's game, short of starting one of my own.
type Errand = open(seed: u8, tile_count: u8) | place(choice: u8) | finish | take_back | reload

fn run(session: Session, errand: Errand) -> Session {
  match errand {
    :open(seed, tile_count) => {
      plate = Plate.all[seed % 3]
      code = code_of(plate, random_moves(plate, seed)[..tile_count % 25])
      session.with_link(read(code) else panic("a link was refused"))
    }
    :place(choice) => {
      moves = session.current().game().legal_moves()
      if moves.is_empty() { return session }
      session.after(moves[choice % moves.size]) else panic("a move was refused")
    }
    :finish => session.finished() else session
    :take_back => session.undone() else panic("my game has gone")
    :reload => Session.from_text(json.encode(session)) else panic("a save wasn't read")
  }
}

test "whatever I do with links, Undo leads back to my own game" (errands: List<Errand>) {
  mine = apprentice_game()
  var session = run(Session(mine), :open(0, 1))
  for errand in errands {
    session = run(session, errand)
    if session.current() == mine { return }
  }

  while session.current() != mine { session = run(session, :take_back) }
}
