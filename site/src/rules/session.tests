import ./helpers { contest_of, moves_coded }

// As the first release with a set-aside game wrote it.
const current_text = `{"setup":{"plate":"five_feet","rival":"master","side":"anatomist"},`
  + `"moves":[{"space":0,"tile":"fork_left"}],"set_aside":`

const set_aside_text = `{"setup":{"plate":"four_feet","rival":null,"side":"anatomist"},`
  + `"moves":[{"space":0,"tile":"bend_right"}]}}`

fn current() -> Contest {
  contest_of(Setup { plate: :five_feet, rival: :master, side: :anatomist }, moves_coded("A18"))
}

test "both games are read as they were saved" {
  session = Session.from_text(current_text + set_aside_text) else panic("it wasn't read")
  last = contest_of(Setup { rival: none, side: :anatomist }, moves_coded("A15"))
  expect session.current() == current() and session.own_aside == last
  expect session.owner == :own and session.friends_aside is none
}

test "a set-aside game that breaks the rules or isn't a game is left out" {
  (from, to) = each(
    ("bend_right", "pair"),
    ("bend_right", "spiral"),
    (`"space":0`, `"space":24`),
    (`"moves"`, `"modes"`),
    // Its only tile is now the page's.
    ("null", `"apprentice"`),
    (set_aside_text, "7}"),
  )

  expect Session.from_text(current_text + set_aside_text.replace(from, to)) == Session(current())
}

test "wherever a set-aside game is cut short or garbled, the current game is kept" {
  for at in 0..set_aside_text.size {
    (before, after) = (current_text + set_aside_text[..at], set_aside_text[at + 1..])
    expect Session.from_text(before) == Session(current())
    for stray in ["", `"`, "}", "x"] {
      expect Session.from_text(before + stray + after)?.current() == current()
    }
  }
}

// A friend's game, with another of theirs and then one of mine set aside.
const friends_current_text = current_text.replace(`"set_aside":`, `"owner":"friend","set_aside":`)
const own_text = set_aside_text[..set_aside_text.size - 1]
const friends_text = set_aside_text.replace("bend_right", "straight_left")

fn three_games(own: Str, friends: Str) -> Text {
  friends_current_text + own + `,"friends_aside":` + friends
}

fn read_three(own: Str, friends: Str) -> Session {
  Session.from_text(three_games(own, friends)) else panic("it wasn't read")
}

test "all three games are read as they were saved" {
  session = read_three(own_text, friends_text)
  expect session.current() == current() and session.owner == :friend
  expect session.own_aside?.moves == moves_coded("A15")
  expect session.friends_aside?.moves == moves_coded("A11")

  // Cutting out a damaged game relies on the order in which they're written.
  expect json.encode(session).replace(`,"inherited":0`, "") == three_games(own_text, friends_text)
}

// The text cut short at each place, and with each of its bytes lost or replaced.
fn damaged(text: Str) -> List<Text> {
  List.filled_by(text.size, at => at).flat_map(at => {
    [text[..at] + ""] + ["", `"`, "}", "x"].map(stray => text[..at] + stray + text[at + 1..])
  })
}

test "if the owner is damaged, the current game is kept alone, as my own" {
  text = three_games(own_text, friends_text).replace(`"owner":"friend"`, `"owner":"stranger"`)
  expect Session.from_text(text) == Session(current())
}

test "however one of two set-aside games is damaged, the other is kept" {
  whole = read_three(own_text, friends_text)
  for own in damaged(own_text) {
    expect Session { ..read_three(own, friends_text), own_aside: whole.own_aside } == whole
  }

  for friends in damaged(friends_text) {
    expect Session { ..read_three(own_text, friends), friends_aside: whole.friends_aside } == whole
  }

  expect read_three("7", "7}") == Session { ..whole, own_aside: none, friends_aside: none }
}
