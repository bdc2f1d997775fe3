// All that the page remembers: the game that's being played, and up to two that were set aside.
import format { Flat }
import json { Json }
import ./board { Move }
import ./contest { Contest, Setup }

part proofs/session

// A game that a link opened is a friend's, and any other is the player's own.
pub type Owner = own | friend

// The games are saved as one value, so that no save can move one without the others. The current
// game's fields are written at the top, so a Contest that was saved alone is a Session too.
pub type Session {
  playing: Flat<Contest>,
  pub readonly owner: Owner = :own,
  pub readonly own_aside: Contest? = none,
  // If both are set aside, this is the later one.
  pub readonly friends_aside: Contest? = none,
} where may_be_set_aside(own_aside) and may_be_set_aside(friends_aside)

// Saves from before there were friends' games call the player's own "set_aside". It keeps that key,
// so that those saves still open, and a tab on an older build still finds it.
pub Session is Json { own_aside as "set_aside" }

fn may_be_set_aside(game: Contest?) -> Bool {
  if game is some(contest) { contest.has_a_persons_tile() } else { true }
}

pub fn Session.new(current: Contest) -> Session {
  claim result.current() == current and result.owner == :own and not result.has_a_game_aside()

  Session { playing: Flat(current) }
}

// Reads a save, and keeps as much as it can of one that's damaged. Returns none if the current game
// can't be read. A save's parts come in this order, and either of the last two may be missing:
//
//     {the current game, "owner": …, "set_aside": my own game, "friends_aside": a friend's}
//
// A damaged game may no longer be JSON, so it's cut out of the text, by its key.
pub fn Session.from_text(text: Str) -> Session? {
  if decoded(text) is some(whole) { return whole }
  (before_friends, after_friends_key) = text.cut_text(friends_key)
  before_own = before_friends.cut_text(own_key).0
  if after_friends_key is some(friends) {
    // The friend's game is damaged, or the save is cut short there.
    if decoded(before_friends + "}") is some(without_friends) { return without_friends }

    // The player's own is damaged.
    if decoded(before_own + friends_key + friends) is some(without_own) { return without_own }
  }

  // Every game that's set aside is damaged.
  if decoded(before_own + "}") is some(without_either) { return without_either }

  // The owner is damaged. A Contest ignores that and the games behind it, so it's kept alone.
  Session(try json.try_decode<Contest>(text))
}

const own_key = `,"set_aside":`
const friends_key = `,"friends_aside":`

fn decoded(text: Str) -> Session? { json.try_decode<Session>(text) }

pub fn Session.current(self) -> Contest { @playing.value }

pub fn Session.has_a_game_aside(self) -> Bool {
  @own_aside is not none or @friends_aside is not none
}

pub fn Session.aside_count(self) -> Int {
  Int(@own_aside is not none) + Int(@friends_aside is not none)
}

pub fn Session.with_new_game(self, setup: Setup) -> Session {
  claim result.current().setup == setup and result.current().moves.is_empty()
  claim result.owner == :own and result.aside() == @aside_once_replaced()

  @replaced_by(Contest(setup), :own)
}

// Starts a game from the position after `count` of this one's moves.
pub fn Session.played_on_from(self, count: Size) -> Session {
  require count <= @current().moves.size
  claim result.current() == @current().branch_at(count)
  claim result.owner == :own and result.aside() == @aside_once_replaced()

  @replaced_by(@current().branch_at(count), :own)
}

pub fn Session.with_link(self, sent: Contest) -> Session {
  claim result.current() == sent
  claim result.owner == :friend and result.aside() == @aside_once_replaced()

  @replaced_by(sent, :friend)
}

fn Session.replaced_by(self, next: Contest, owner: Owner) -> Session {
  replaced = Session { ..self, playing: Flat(next), owner }
  if not @current().has_a_persons_tile() { return replaced }
  match @owner {
    :own => Session { ..replaced, own_aside: @current(), friends_aside: none }
    :friend => Session { ..replaced, friends_aside: @current() }
  }
}

// Returns none if the move isn't allowed.
pub fn Session.after(self, move: Move) -> Session? {
  claim result?.current() == @current().after(move)
  claim if result is some(next) { next.owner == @owner and next.aside() == @aside() }
  claim never panics
  claim terminates

  Session { ..self, playing: Flat(try @current().after(move)) }
}

// Whether nothing has changed since then, except that the page may have taken its turn.
pub fn Session.is_untouched_since(self, earlier: Session) -> Bool {
  if self == earlier { return true }
  not earlier.current().is_a_persons_turn()
    and @current().moves.last() is some(answer)
    and earlier.after(answer) == self
}

// Returns none unless it's a person's turn.
pub fn Session.finished(self) -> Session? {
  claim result?.current() == @current().finished()
  claim if result is some(next) { next.owner == @owner and next.aside() == @aside() }

  Session { ..self, playing: Flat(try @current().finished()) }
}

pub fn Session.undo_brings_back_a_game(self) -> Bool {
  claim result == (@undone() is some(earlier) and earlier.aside() != @aside())

  @has_a_game_aside() and not @current().has_a_persons_tile()
}

// Takes back a person's move, or else brings back the latest game that was set aside. Returns none
// if there's neither.
pub fn Session.undone(self) -> Session? {
  claim (result is none) == (@aside() == (none, none) and not @current().has_a_persons_tile())
  claim if result is some(earlier) {
    spec brought = (some(earlier.current()), earlier.owner, earlier.aside())
    if @current().has_a_persons_tile() {
      brought == (@current().undone(), @owner, @aside())
    } else if @friends_aside is not none {
      brought == (@friends_aside, :friend, (@own_aside, none))
    } else {
      brought == (@own_aside, :own, (none, none))
    }
  }

  claim never panics

  if @current().undone() is some(earlier) { return Session { ..self, playing: Flat(earlier) } }
  match @friends_aside {
    some(friends) => Session { ..self, playing: Flat(friends), owner: :friend, friends_aside: none }
    none => Session(try @own_aside)
  }
}
