// Says which games are set aside, and proves that Undo gives them back.
part of session

// The player's own game, and the friend's.
spec fn Session.aside(self) -> (Contest?, Contest?) { (@own_aside, @friends_aside) }

// A friend's game replaces only another friend's, and the player's own replaces whatever was there.
spec fn Session.aside_once_replaced(self) -> (Contest?, Contest?) {
  if not @current().has_a_persons_tile() { return @aside() }
  if @owner == :friend { (@own_aside, some(@current())) } else { (some(@current()), none) }
}

// Whether Undo has exactly the earlier session's game to bring back next.
pub spec fn Session.gives_back(self, earlier: Session) -> Bool {
  @undone() is some(restored)
    and restored.current() == earlier.current()
    and restored.owner == earlier.owner
    and restored.aside() == (if earlier.owner == :friend { earlier.own_aside } else { none }, none)
}

// Starting a game never loses a person's work. Undo gives it back exactly, even after the page's
// opening tile, or after another start.
pub proof fn undo_gives_back_the_replaced_game(
  session: Session,
  setup: Setup,
  other: Setup,
  opening: Move,
) {
  require session.current().has_a_persons_tile()

  spec started = session.with_new_game(setup)
  claim started.gives_back(session)
  claim started.with_new_game(other).gives_back(session)
  claim if not setup.is_person(:illusionist) and started.after(opening) is some(opened) {
    opened.gives_back(session)
  }
}

// Nor does playing on from an earlier position, even after the page has taken its turn there.
pub proof fn undo_gives_back_the_game_that_was_played(session: Session, count: Size, answer: Move) {
  require session.current().has_a_persons_tile() and count <= session.current().moves.size

  spec started = session.played_on_from(count)
  claim started.gives_back(session)
  claim if not started.current().is_a_persons_turn() and started.after(answer) is some(answered) {
    answered.gives_back(session)
  }
}

// The latest game of the player's own in which they placed a tile.
spec fn Session.own_game(self) -> Contest? {
  if @owner == :own and @current().has_a_persons_tile() { some(@current()) } else { @own_aside }
}

// No link loses that game, and nor does anything that's done in a link's game, even leaving it.
pub proof fn links_never_lose_my_game(
  session: Session,
  sent: Contest,
  move: Move,
  setup: Setup,
  count: Size,
) {
  spec mine = session.own_game()
  claim session.with_link(sent).own_game() == mine
  claim session.with_new_game(setup).own_game() == mine
  claim if count <= session.current().moves.size {
    session.played_on_from(count).own_game() == mine
  }

  claim if session.owner == :friend {
    every next in [session.after(move), session.finished(), session.undone()] {
      if next is some(changed) { changed.own_game() == mine }
    }
  }
}
