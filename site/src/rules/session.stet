// All that the page remembers: the game that's being played, and one that was set aside.
import format { Flat }
import json { Json }
import ./board { Move }
import ./contest { Contest, Setup }

// Both games are saved as one value, so that no save can move one without the other. The current
// game's fields are written at the top, so a Contest that was saved alone is a Session too.
pub type Session { playing: Flat<Contest>, pub readonly set_aside: Contest? = none }
  where if set_aside is some(last) { last.has_a_persons_tile() } else { true }

pub Session is Json

pub fn Session.new(current: Contest) -> Session {
  claim result.current() == current and result.set_aside is none

  Session { playing: Flat(current) }
}

// A set-aside game that can't be read is left out, and doesn't take the current one with it.
pub fn Session.from_text(text: Str) -> Session? {
  if json.try_decode<Session>(text) is some(session) { return session }
  if json.try_decode<Contest>(text) is some(current) { return Session(current) }

  // It's written last, so it can be cut off even if it's no longer JSON.
  Session(try json.try_decode<Contest>(text.cut_text(`,"set_aside":`).0 + "}"))
}

pub fn Session.current(self) -> Contest { @playing.value }

pub fn Session.with_new_game(self, setup: Setup) -> Session {
  claim result.current().setup == setup and result.current().moves.is_empty()
  claim if @current().has_a_persons_tile() {
    result.set_aside == some(@current())
  } else {
    result.set_aside == @set_aside
  }

  @replaced_by(Contest(setup))
}

// Starts a game from the position after `count` of this one's moves.
pub fn Session.played_on_from(self, count: Size) -> Session {
  require count <= @current().moves.size
  claim result.current() == @current().branch_at(count)
  claim result.set_aside == @with_new_game(@current().setup).set_aside

  @replaced_by(@current().branch_at(count))
}

pub fn Session.replaced_by(self, next: Contest) -> Session {
  claim result.current() == next
  claim result.set_aside
    == if @current().has_a_persons_tile() { some(@current()) } else { @set_aside }

  set_aside = if @current().has_a_persons_tile() { some(@current()) } else { @set_aside }
  Session { playing: Flat(next), set_aside }
}

// Returns none if the move isn't allowed.
pub fn Session.after(self, move: Move) -> Session? {
  claim result?.current() == @current().after(move)
  claim if result is some(next) { next.set_aside == @set_aside }
  claim never panics
  claim terminates

  Session { ..self, playing: Flat(try @current().after(move)) }
}

// Whether nothing has changed since then, except that the page may have taken its turn.
pub fn Session.is_untouched_since(self, earlier: Session) -> Bool {
  if self == earlier { return true }
  not earlier.current().is_a_persons_turn()
    and @current().moves.last() is some(answer)
    and earlier.after(answer) == self
}

// Returns none unless it's a person's turn.
pub fn Session.finished(self) -> Session? {
  claim result?.current() == @current().finished()
  claim if result is some(next) { next.set_aside == @set_aside }

  Session { ..self, playing: Flat(try @current().finished()) }
}

pub fn Session.undo_brings_back_a_game(self) -> Bool {
  claim result == (@undone() is some(earlier) and earlier.set_aside != @set_aside)

  @set_aside is not none and not @current().has_a_persons_tile()
}

// Takes back a person's move, or else brings back the game that's set aside. Returns none if
// there's neither.
pub fn Session.undone(self) -> Session? {
  claim (result is none) == (@set_aside is none and not @current().has_a_persons_tile())
  claim if result is some(earlier) {
    if not @current().has_a_persons_tile() {
      some(earlier.current()) == @set_aside and earlier.set_aside is none
    } else {
      some(earlier.current()) == @current().undone() and earlier.set_aside == @set_aside
    }
  }

  claim never panics

  match @current().undone() {
    some(earlier) => Session { ..self, playing: Flat(earlier) }
    none => Session(try @set_aside)
  }
}

// Starting a game never loses a person's work. Undo gives it back exactly, even after the page's
// opening tile, or after another start.
pub proof fn undo_gives_back_the_replaced_game(
  session: Session,
  setup: Setup,
  other: Setup,
  opening: Move,
) {
  require session.current().has_a_persons_tile()

  spec started = session.with_new_game(setup)
  spec restored = some(Session(session.current()))
  claim started.undone() == restored
  claim started.with_new_game(other).undone() == restored
  claim if not setup.is_person(:illusionist) and started.after(opening) is some(opened) {
    opened.undone() == restored
  }
}

// Nor does playing on from an earlier position, even after the page has taken its turn there.
pub proof fn undo_gives_back_the_game_that_was_played(session: Session, count: Size, answer: Move) {
  require session.current().has_a_persons_tile() and count <= session.current().moves.size

  spec started = session.played_on_from(count)
  spec restored = some(Session(session.current()))
  claim started.undone() == restored
  claim if not started.current().is_a_persons_turn() and started.after(answer) is some(answered) {
    answered.undone() == restored
  }
}
