// Says what a link's code looks like, and proves that it opens the position that it was made from.
part of link

// Whether the four bytes from `at` are a hyphen, the move's space and its tile's number.
spec fn has_move_at(code: [u8], at: Int, move: Move) -> Bool {
  code[at] == '-'
    and (code[at + 1] == 'A' + move.space / 6 or code[at + 1] == 'a' + move.space / 6)
    and code[at + 2] == '1' + move.space % 6
    and code[at + 3] == '1' + Int(move.tile)
}

spec fn spells(code: [u8], plate: Plate, moves: [Move]) -> Bool {
  code.size == 1 + 4 * moves.size
    and code[0] == '0' + plate.foot_count
    and every turn in 0..moves.size { has_move_at(code, 1 + 4 * turn, moves[turn]) }
}

// A Game is the tiles, the joins and the turn, and the points follow from the tiles.
pub proof fn a_link_opens_its_own_position(contest: Contest, count: Size) {
  require count <= contest.moves.size
  claim read(code_of(contest.setup.plate, contest.moves[..count])) is some(sent)
    and sent.game() == contest.game_after(count)
    and sent.moves == contest.moves[..count]

  prove spells(
    code_of(contest.setup.plate, contest.moves[..count]),
    contest.branch_at(count).setup.plate,
    contest.branch_at(count).moves,
  )
}

// Opening a link never loses a person's work, and nor does opening a second.
pub proof fn undo_gives_back_the_game_before_a_link(session: Session, code: Str, other: Str) {
  require session.current().has_a_persons_tile()
  claim if read(code) is some(sent) {
    opened = session.with_link(sent)
    opened.gives_back(session)
      and if read(other) is some(next) { opened.with_link(next).gives_back(session) }
  }
}
