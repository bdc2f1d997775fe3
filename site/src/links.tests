import test_tabs { BrowserTab, css, open_blank_tab, open_tab, wait }
import ./copier { Copier }
import ./rules/samples {
  apprentice_code, apprentice_game, island_code, island_game, seesaw_code, seesaw_game,
}
import ./steps {
  Refusing, copy_query, feet_drawn, load_game, look_back_at, news, offers_last_game, open_game,
  open_my_game, play_moves, print_of, prompt, saved_game, saved_text, scores, start_game, step_to,
  storage_key, tiles_placed, undo_times,
}

with test_tabs

const not_a_game = "That link isn't a game."

test "a typed link opens as a game between two people, in a browser that has never had the page" {
  tab = open_tab("/?game=3-d64-a65-d36")
  wait(5s)
  expect feet_drawn(tab) == 3 and tiles_placed(tab) == 3
  expect prompt(tab) == "The Anatomist's turn. Pick a dotted space."
  expect tab.texts(css(".joins")) == ["1 join left", "2 joins left"]
  expect tab.is_disabled("Undo") and not tab.is_visible(not_a_game)
  play_moves(tab, "C41")
  expect copy_query(tab) == "?game=3-D64-A65-D36-C41"
}

test "a reload keeps the moves that were made after a link was opened, and Undo stops at the link" {
  tab = open_tab("/?from=a-friend&game=3-D64-A65-D36#top")
  expect tab.address() == "/"
  play_moves(tab, "C41")
  tab.reload()
  expect saved_game(tab).moves == island_game(4).moves and not offers_last_game(tab)
  tab.click("Undo")
  expect tiles_placed(tab) == 3 and tab.is_disabled("Undo")
}

test "a finished game's link shows its ending, and can be printed and looked back over" {
  tab = open_tab("/?game={island_code()}", browser: "friend")
  expect prompt(tab) == "The Anatomist wins, 6 to 4."
  expect print_of(tab) == print_of(open_game(island_game()))
  tab.click("Look back")
  for count in reverse 0..=24 {
    expect prompt(tab) == "Tile {count} of 24" and tiles_placed(tab) == count
    tab.click("Back")
  }
}

// A page is hidden while it's prerendered, as it is in a background tab.
fn load_unseen(address: Str) -> BrowserTab {
  tab = open_blank_tab()
  tab.hide()
  tab.visit(address)
  tab
}

test "a page that's never shown saves nothing, whatever its address and whoever's turn it is" {
  set_time_limit(2m)
  address = each("/", "/?game=6", "/?game=3-D64", "/?game={seesaw_code()}")
  contest = each(apprentice_game(0), apprentice_game(9), apprentice_game(), island_game())
  mine = open_game(contest)
  before = saved_text(mine)
  mine.close()
  unseen = load_unseen(address)
  wait(1m)
  expect saved_text(unseen) == before and unseen.stored_keys(:local) == [storage_key]
}

test "a link that was loaded ahead opens once, when it's shown, over the games as they are then" {
  tab = load_unseen("/?game=3-D64")
  load_game(tab, seesaw_game(2), is_heard: each(true, false))
  tab.show()
  expect saved_game(tab).moves == island_game(1).moves and tab.address() == "/"
  play_moves(tab, "A65")
  tab.hide()
  tab.show()
  expect undo_times(tab, 2) == [1, 2] and saved_game(tab) == seesaw_game(2)
}

test "a bad link that was loaded ahead is reported when it's shown, whatever was played meanwhile" {
  tab = load_unseen("/?game=6")
  load_game(tab, seesaw_game(2), is_heard: each(true, false))
  tab.show()
  expect tab.is_visible(not_a_game) and tiles_placed(tab) == 2
}

test "once a page has been shown, it takes its turn, even if it's hidden again" {
  tab = load_unseen("/")
  load_game(tab, apprentice_game(9), is_heard: false)
  tab.show()
  tab.hide()
  wait(5s)
  expect saved_game(tab).moves.size == 10
}

test "a link opens even if nothing can be saved" {
  tab = open_blank_tab()
  tab.set_storage_full(true)
  tab.visit("/?game={apprentice_code()}")
  expect tiles_placed(tab) == 10
}

test "a link that isn't a game says so, and changes nothing" {
  query = each(
    "game=",
    "game=6",
    "game=4-A15-A2",
    "game=4-E11",
    "game=4-A10",
    "game",
    "game=4-A15-A15",
    "game=4-C31",
    "game=4-%E9%ZZ",
  )

  tab = open_game(apprentice_game())
  before = (saved_text(tab), scores(tab))
  tab.visit("/?{query}")
  wait(5s)
  expect tab.is_visible(not_a_game) and tiles_placed(tab) == 10
  expect (saved_text(tab), scores(tab)) == before
}

test "only the first parameter that's spelled game is a link, and it may be percent-encoded" {
  (tab, mine) = open_my_game()
  tab.visit("/?Game=3-D64")
  expect saved_game(tab) == mine and not tab.is_visible(not_a_game)
  expect tab.address() == "/?Game=3-D64"
  tab.visit("/?game=3-D64&game=5")
  expect feet_drawn(tab) == 3 and tiles_placed(tab) == 1
  tab.visit("/?game=4%2DA15%2DA22%2DA33")
  expect feet_drawn(tab) == 4 and tiles_placed(tab) == 3
}

test "a bad link is reported through a pick, a reload and the page's own move" {
  tab = open_game(apprentice_game(9))
  tab.visit("/?game=6")
  wait(5s)
  tab.click("A1")
  expect tiles_placed(tab) == 10 and tab.is_visible(not_a_game)
  tab.reload()
  expect tab.is_visible(not_a_game) and tab.address() == "/?game=6"
}

test "a bad link is forgotten for good once I change the game, in any tab" {
  other = open_game(seesaw_game(3))
  tab = open_tab("/?game=6")
  expect tab.is_visible(not_a_game) and not other.is_visible(not_a_game)
  play_moves(each(tab, other), "A43")
  expect not tab.is_visible(not_a_game)
  tab.click("Undo")
  expect not tab.is_visible(not_a_game)
  tab.reload()
  expect not tab.is_visible(not_a_game) and tiles_placed(tab) == 3
}

test "a bad link is forgotten at Start, even if the new game is just like the old" {
  tab = open_tab("/?game=6")
  expect tab.is_visible(not_a_game)
  start_game(tab, [])
  expect not tab.is_visible(not_a_game)
}

test "a link has the tiles that are placed, and is reported until the position changes" {
  tab = open_game(seesaw_game(3))
  tab.click("A4")
  tab.hover("Continue on the right")
  tab.fire_event("Copy a link", "click")
  expect news(tab) == "Continue on the right at A4." and tab.is_visible("Link copied.")
  expect (tab.copied() else "").ends_with("/?game=4-A15-A22-A33")
  wait(1m)
  expect tab.is_visible("Link copied.")
  tab.click("Continue on the right")
  expect tiles_placed(tab) == 4 and not tab.is_visible("Link copied.")
  tab.click("Undo")
  expect not tab.is_visible("Link copied.")
  start_game(tab, ["Five feet"])
  expect copy_query(tab) == "?game=5" and tab.is_visible("Link copied.")
  start_game(tab, ["Three feet"])
  expect not tab.is_visible("Link copied.")
}

test "a link begins with the page's own address, without any query or fragment that it came with" {
  tab = open_tab(each("/", "/?from=a-friend#top", "/?game=6", "/?game=4"))
  tab.click("Copy a link")
  [scheme, "", host, "?game=4"] = (tab.copied() else "").split('/').list() else panic("wrong link")
  expect scheme.starts_with("http") and not host.is_empty()
}

test "while looking back, a link has the earlier position, without the hint" {
  tab = look_back_at(seesaw_game(), 16)
  before = saved_text(tab)
  tab.click("Hint")
  wait(5s)
  query = copy_query(tab)
  expect query == "?game={seesaw_code(16)}" and query.ends_with("-C49")
  expect prompt(tab) == "Tile 16 of 24" and news(tab).starts_with("Hint: ")
  expect saved_text(tab) == before and tab.is_visible("Link copied.")
  for count in [15, 16] {
    step_to(tab, count)
    expect not tab.is_visible("Link copied.")
  }

  friend = open_tab("/{query}", browser: "friend")
  wait(5s)
  expect prompt(friend) == "The Illusionist's turn. Pick a dotted space."
  expect scores(friend) == "2, 1 leak, 0 joins left, 0, 0 legs, 1 join left"
  expect tab.count(css(".verdict")) == 1 and friend.count(css(".verdict")) == 0
}

test "copying during play leaves out a hint, and keeps it on the page" {
  tab = open_game(apprentice_game())
  tab.click("Hint")
  wait(5s)
  expect copy_query(tab) == "?game={apprentice_code()}"
    and prompt(tab).starts_with("Try the marked tile")
}

test "a link can be copied while the page thinks, and the page still moves" {
  tab = open_game(apprentice_game(1))
  expect copy_query(tab) == "?game=4-D52" and tab.is_visible("Link copied.")
  wait(5s)
  expect tiles_placed(tab) == 2 and not tab.is_visible("Link copied.")
}

test "a tab that's behind copies what it shows, and saves nothing" {
  tab = open_game(seesaw_game(2))
  load_game(tab, island_game(), is_heard: false)
  expect copy_query(tab) == "?game=4-A15-A22" and saved_game(tab) == island_game()
}

test "a link that can't be copied is shown, and outlasts the page's move"
    with Copier = Refusing {} {
  tab = open_game(apprentice_game(9))
  tab.click("Copy a link")
  expect not tab.is_visible("Link copied.")
  wait(5s)
  expect tab.value(css("dialog textarea")).ends_with("/?game={apprentice_code(9)}")
  expect tab.is_focused(css("dialog textarea"))
  tab.press("u")
  tab.click("Back to the game")
  expect tab.count(css("dialog")) == 0 and tiles_placed(tab) == 10
}

test "while looking back, the dialog with a link keeps the keys until Esc closes it"
    with Copier = Refusing {} {
  tab = open_tab("/?game={seesaw_code()}")
  tab.click("Look back")
  step_to(tab, 16)
  tab.click("Copy a link")
  expect tab.value(css("dialog textarea")).ends_with("-C49")
  tab.press("n")
  expect tab.texts(css("dialog h2")) == ["Copy a link"]
  tab.press("escape")
  expect tab.count(css("dialog")) == 0 and prompt(tab) == "Tile 16 of 24"
  tab.press("escape")
  expect prompt(tab) == "The Anatomist wins, 6 to 4."
}
