// All that the page remembers: the game that's being played, and up to two that were set aside.
import format { Flat }
import json { Json }
import ./board { Move }
import ./contest { Contest, Setup }

part proofs/session

// A game that a link opened is a friend's, and any other is the player's own.
pub type Owner = own | friend

// The games are saved as one value, so that no save can move one without the others. The current
// game's fields are written at the top, so a Contest that was saved alone is a Session too.
pub type Session {
  playing: Flat<Contest>,
  pub readonly owner: Owner = :own,
  pub readonly own_aside: Contest? = none,
  // If both are set aside, this is the later one.
  pub readonly friends_aside: Contest? = none,
} where may_be_set_aside(own_aside) and may_be_set_aside(friends_aside)

pub Session is Json { own_aside as "set_aside" }

fn may_be_set_aside(game: Contest?) -> Bool {
  if game is some(contest) { contest.has_a_persons_tile() } else { true }
}

pub fn Session.new(current: Contest) -> Session {
  claim result.current() == current and result.owner == :own and not result.has_a_game_aside()

  Session { playing: Flat(current) }
}

// A set-aside game that can't be read is left out, and takes no other game with it.
pub fn Session.from_text(text: Str) -> Session? {
  // Those two are written last, so either can be cut out even if it's no longer JSON.
  (front, friends) = text.cut_text(`,"friends_aside":`)
  current = front.cut_text(`,"set_aside":`).0
  var readings: List<Text> = [text]
  if friends is some(rest) {
    readings += [front + "}", current + `,"friends_aside":` + rest]
  }

  readings.push(current + "}")
  for reading in readings {
    if json.try_decode<Session>(reading) is some(session) { return session }
  }

  Session(try json.try_decode<Contest>(text))
}

pub fn Session.current(self) -> Contest { @playing.value }

pub fn Session.has_a_game_aside(self) -> Bool {
  @own_aside is not none or @friends_aside is not none
}

pub fn Session.with_new_game(self, setup: Setup) -> Session {
  claim result.current().setup == setup and result.current().moves.is_empty()
  claim result.owner == :own and result.aside() == @aside_once_replaced()

  @replaced_by(Contest(setup), :own)
}

// Starts a game from the position after `count` of this one's moves.
pub fn Session.played_on_from(self, count: Size) -> Session {
  require count <= @current().moves.size
  claim result.current() == @current().branch_at(count)
  claim result.owner == :own and result.aside() == @aside_once_replaced()

  @replaced_by(@current().branch_at(count), :own)
}

pub fn Session.with_link(self, sent: Contest) -> Session {
  claim result.current() == sent
  claim result.owner == :friend and result.aside() == @aside_once_replaced()

  @replaced_by(sent, :friend)
}

fn Session.replaced_by(self, next: Contest, owner: Owner) -> Session {
  replaced = Session { ..self, playing: Flat(next), owner }
  if not @current().has_a_persons_tile() { return replaced }
  match @owner {
    :own => Session { ..replaced, own_aside: @current(), friends_aside: none }
    :friend => Session { ..replaced, friends_aside: @current() }
  }
}

// Returns none if the move isn't allowed.
pub fn Session.after(self, move: Move) -> Session? {
  claim result?.current() == @current().after(move)
  claim if result is some(next) { next.owner == @owner and next.aside() == @aside() }
  claim never panics
  claim terminates

  Session { ..self, playing: Flat(try @current().after(move)) }
}

// Whether nothing has changed since then, except that the page may have taken its turn.
pub fn Session.is_untouched_since(self, earlier: Session) -> Bool {
  if self == earlier { return true }
  not earlier.current().is_a_persons_turn()
    and @current().moves.last() is some(answer)
    and earlier.after(answer) == self
}

// Returns none unless it's a person's turn.
pub fn Session.finished(self) -> Session? {
  claim result?.current() == @current().finished()
  claim if result is some(next) { next.owner == @owner and next.aside() == @aside() }

  Session { ..self, playing: Flat(try @current().finished()) }
}

pub fn Session.undo_brings_back_a_game(self) -> Bool {
  claim result == (@undone() is some(earlier) and earlier.aside() != @aside())

  @has_a_game_aside() and not @current().has_a_persons_tile()
}

// Takes back a person's move, or else brings back the latest game that was set aside. Returns none
// if there's neither.
pub fn Session.undone(self) -> Session? {
  claim (result is none) == (@aside() == (none, none) and not @current().has_a_persons_tile())
  claim if result is some(earlier) {
    spec brought = (some(earlier.current()), earlier.owner, earlier.aside())
    if @current().has_a_persons_tile() {
      brought == (@current().undone(), @owner, @aside())
    } else if @friends_aside is not none {
      brought == (@friends_aside, :friend, (@own_aside, none))
    } else {
      brought == (@own_aside, :own, (none, none))
    }
  }

  claim never panics

  if @current().undone() is some(earlier) { return Session { ..self, playing: Flat(earlier) } }
  match @friends_aside {
    some(friends) => Session { ..self, playing: Flat(friends), owner: :friend, friends_aside: none }
    none => Session(try @own_aside)
  }
}
