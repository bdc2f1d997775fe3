import ./helpers { contest_of, moves_listed }

// As the first release with a set-aside game wrote it.
const current_text = `{"setup":{"plate":"five_feet","rival":"master","side":"anatomist"},`
  + `"moves":[{"space":0,"tile":"fork_left"}],"set_aside":`

const set_aside_text = `{"setup":{"plate":"four_feet","rival":null,"side":"anatomist"},`
  + `"moves":[{"space":0,"tile":"bend_right"}]}}`

fn current() -> Contest {
  contest_of(Setup { plate: :five_feet, rival: :master, side: :anatomist }, moves_listed(`A1 |\`))
}

test "both games are read as they were saved" {
  session = Session.from_text(current_text + set_aside_text) else panic("it wasn't read")
  last = contest_of(Setup { rival: none, side: :anatomist }, moves_listed(`A1 \\`))
  expect session.current() == current() and session.set_aside == last
}

test "a set-aside game that breaks the rules or isn't a game is left out" {
  (from, to) = each(
    ("bend_right", "pair"),
    ("bend_right", "spiral"),
    (`"space":0`, `"space":24`),
    (`"moves"`, `"modes"`),
    // Its only tile is now the page's.
    ("null", `"apprentice"`),
    (set_aside_text, "7}"),
  )

  expect Session.from_text(current_text + set_aside_text.replace(from, to)) == Session(current())
}

test "wherever a set-aside game is cut short or garbled, the current game is kept" {
  for at in 0..set_aside_text.size {
    (before, after) = (current_text + set_aside_text[..at], set_aside_text[at + 1..])
    expect Session.from_text(before) == Session(current())
    for stray in ["", `"`, "}", "x"] {
      expect Session.from_text(before + stray + after)?.current() == current()
    }
  }
}
