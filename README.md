# How Many Legs

A game for two, or for one against the page. An elephant's body is at the top of an engraving, its
feet are at the bottom, and you take turns filling the 24 spaces between with tiles that continue,
bend or join its outlines. When the last tile is down, the page shades the illusion that you've made,
and you can save it as an SVG print. A region that touches nothing is shaded too, in gray with upright
lines. A sideways screen of at least 640 by 300 pixels shows the whole game without scrolling, and a
smaller one may scroll. You can send any position to a friend by a link.

Pick a dotted space and a tile, in either order. Pointing at a move tries it first, and on a touch
screen the first tap does. "How to play" has an example and the keys. "New game" offers three, four or
five feet, and three strengths of opponent. A hint takes a few seconds, and is dropped if you pick
something first. A shortcut acts once, however long its key is held.

In a high-contrast theme, the picture and the tiles that fit keep their own colors, with bolder marks. The
latest tile has a double border there, and a tile that doesn't fit has a dashed one.

The game is kept in the browser, and every tab shows the same one. A tab that has missed a change
catches up when you next try to change the game there, and drops that attempt. If two tabs save within
a few milliseconds, the later one may still replace the other's move.

It's written in Stet, whose pages are experimental, and has been tried only in Chromium.

    stet run --watch    # serves it at http://127.0.0.1:8080, and needs Node 22.15 or later
    stet test           # runs the tests, a few of them in Chromium
    stet test --scripts # also drives the built site from test/, and needs Python 3
    stet prove          # proves the claims
    stet release        # writes the site to site/dist

## Undo and new games

- Undo takes back the latest move that a person made, along with the page's answer. "Finish the
  picture" is one such move, and the tiles inherited from "Play on from here" or a link are nobody's.
- "Play again", "Play the other side", "Play on from here", "Start" and a link begin at once. They set
  aside the game that they replace, finished or not, if it has a tile that a person placed. If it has no
  such tile, whatever was already set aside stays.
- A game that a link opened is a friend's. Any other is your own, including one that's played on from a
  friend's, or was saved before the page told them apart.
- A friend's game that's set aside replaces only another friend's, and your own stays behind it. A game
  of your own replaces whatever was there. So two games at most are set aside, and "New game" says which
  of them it would rub out.
- When there's no person's move to take back, Undo brings back the latest game that was set aside, as it
  was, and the page goes on to move if it was its turn. Exactly while the next Undo would do that, the
  page says "Undo brings back your last game."
- The newer game is then dropped, with any opening tile, pick, hint or move that was on its way. The next
  Undo takes back a move. Your own game stays set aside behind a friend's, until Undo reaches it in turn.
- The games that are set aside outlast a reload, and are the same in every tab. One that's damaged or
  breaks the rules is ignored, and the others are kept.

## Finishing a settled game

- A score is settled when every legal way of filling the board gives the same final points, counting
  the joins that each player has left. Some of those points may be still to come.
- From ten tiles on, on a person's turn, the page says so and offers "Finish the picture". You can still
  play on by hand.
- That fills the remaining spaces with legal moves, in turn, and ends with the score that was announced.
  One Undo takes back exactly those tiles, also after a reload or being set aside.

## Looking back

- A finished game offers "Look back", which opens at the last tile. First, Back, Forward, Last and the
  left and right arrows step between 0 and 24 tiles. Nothing can be placed, and nothing is saved.
- It closes by its button, Esc, a reload, or any change to the game, such as an Undo, a new game or a
  change in another tab.
- From ten tiles on, an unfinished position has an exact verdict: who wins with best play, or a draw.
  Earlier ones are "Too early to be sure."
- From the eleventh on, a tile that worsened the verdict for its player is a slip, and the page names a
  move that would have kept it. Winning by less isn't a slip.
- Hint shows a move for whoever was to play. Before ten tiles it's the Master's, and from then on it
  keeps the verdict, as any move does for a player who has already lost.
- At an unfinished position, "Play on from here" starts a game with the same feet, opponent and side,
  and those tiles, joins and turn. Undo stops at those tiles, and then brings back the game that's set
  aside. If the page placed the only new tile in the game that you looked back over, that game isn't
  set aside, so Undo brings back the earlier one, which you played.
- Verdicts and slips never show during play. They and settled scores are worked out on another core, so
  they hold up no move or step, unless the browser has no worker to give. The slowest of 20,000
  positions took just under a second.

## Workers

- The opponent, hints, settled scores and verdicts each run in a worker. If one hasn't started after five
  seconds, the page does that work itself from then on, until it's reloaded.
- A worker that has started takes as long as it needs. While one is busy, the page doesn't give up on
  another, which may only be waiting for a core.

## Links

- "Copy a link" copies the position that's on the page, which is the earlier one while looking back. A
  tile that's only tried or hinted isn't part of it. Copying changes no game, and drops no pick or hint.
- A link is the page's own address, then `?game=`, the number of feet, and each tile in the order
  played. A tile is a hyphen, its space and its number in the tray, as in `?game=4-A15-A22`. Small
  letters work too, and any other parameter is ignored.
- The page says "Link copied." until the position changes, whoever changes it. If the browser won't
  copy, a dialog shows the link, and keeps it even if the page moves meanwhile.
- Opening a link starts a game between two people, whoever the sender was playing. Its tiles are
  inherited, and it sets aside what "Play on from here" would. The link then leaves the address, so that
  a reload keeps the moves that have been made since.
- A page that's loaded ahead of time, or in a background tab, changes nothing until it's first shown. Its
  link then opens once, over the games as they are by then. Nor does the opponent move there before that.
- A finished game's link shows its ending, and can be looked back over and printed. You placed none of its
  tiles, so playing on from it or playing again doesn't set it aside, and your own game stays there.
- A link that isn't in that form, or has a move that the rules refuse, changes nothing. The page says
  "That link isn't a game." until you next change the game, in any tab. The page's own move doesn't
  count. Until then the link stays in the address, where it can be corrected.

## The rules

| A region that touches | Is | And scores |
|-|-|-|
| the body and a foot | a leg | 3 for the Anatomist |
| the sky and a foot | a leak | 2 for the Illusionist |
| the body and the ground | a leak | 2 for the Illusionist |
| anything else | an honest gap, or pinched off | nothing |

- Outlines always meet across tile edges.
- A move must leave every empty space with a tile that fits its neighbors.
- A tile must extend an outline, from the body's end or the feet's.
- Each region is scored once, whoever drew it. Most points wins, and a draw is possible.

The brief left these open, so they're this page's choices:

- The Illusionist places the first tile, and the Anatomist the last.
- The spaces are laid like bricks, and every tile has an outline at both its top and its bottom. So
  outlines only run downward, and no region can be both a leg and a leak.
- Each player has two joins, since with no limit most strips were pinched off before they scored. A
  join is free in a space where no other tile could go.
- A region scores as soon as it links the top to the bottom, without waiting for its sides to be
  drawn. No later tile can change what it touches, so the final score is the same.

## What's proved

These hold for every position, taking the tables of tiles and of feet as given. What the page passes to
the rules, and how it shows and saves their answers, is only tested.
The claims' words, such as a legal move and best play, are defined in site/src/rules/rulebook.stet and
best_play.stet, separately from the code that they judge.

- Outlines meet at every edge, including those of the body and the feet, and every empty space has a
  tile that fits.
- A move is allowed exactly when its space is empty, it keeps those two rules, it extends an outline,
  and it isn't a paid join by a player who has none left. A join is paid for exactly when another kind
  of tile could go there. The reason for which a move is refused is true, and a tile that has nowhere
  to go is blamed on a lack of joins only if one more would let it be played.
- Nobody is ever stuck. There's a legal move until the last space is filled, and there's one in every
  empty space that an outline has reached.
- A game starts with an empty board and two joins each, and ends after 24 moves, of which the
  Illusionist makes the first and the Anatomist the last.
- A move places just its own tile, passes the turn, and takes a join only from the player who made it.
  Nobody's joins go below zero. A move that's refused changes nothing.
- The remembered game gains just the move that was made, and keeps its setup. Undo goes back to just
  before the latest move that a person made, whenever there's one, and never into inherited tiles.
  Neither can panic, or changes what's set aside.
- A new game, playing on and a link each set the old game aside exactly when a person has placed a tile
  in it, and inherited tiles don't count. A friend's game then replaces only a friend's, and your own
  replaces both. Otherwise what was set aside stays. Of the three, only a link starts a friend's game, and
  no move or Undo changes whose a game is.
- With no person's move to take back, Undo brings back exactly the friend's game that's set aside, and
  leaves yours there, or else yours. It's refused only if there's neither a move nor a game.
- So Undo gives back a game in which you had moved, even after the page has moved in the new one, or
  after a second start or link. That holds if you placed no tile in between.
- The latest game of your own in which you placed a tile is never lost by opening a link, or by moving,
  finishing, undoing, playing on or starting afresh in a link's game.
- Playing on from a position gives that position's tiles, joins and turn, with the same setup.
- A link's code, which is what follows `?game=`, is read back as exactly the moves, tiles, joins and turn
  that it was made from. A code is accepted exactly when it's in the form given above and its moves are
  legal, and reading one can't panic. It gives a game for two people that inherits every tile.
- Copying a link never touches the saved games. Which position is copied, and the rest of the address,
  are only tested.
- A score is found to be settled exactly when every legal way of filling the board ends with it.
- Finishing is allowed exactly on a person's turn, fills the board with legal moves, and ends with the
  settled score if there's one. Undo then gives back exactly the game as it was. That it's offered only
  for a settled score is only tested.
- A verdict names a player exactly when they can win whatever the other does, and it comes with a legal
  move that keeps it. A move is found to be a slip exactly when it worsened the verdict for its player,
  and the better move that's named would have won or drawn, as is said.
- Two places are counted as one region exactly when there's a way between them that crosses no
  outline. Until the board is full, that way has to keep to what's been drawn and to the sides of
  spaces, where no outline can go.
- The regions that are scored are exactly the legs and leaks, each once, for 3 and 2 points. No region
  qualifies in two ways, no later move takes its score away, and nobody's points ever fall. There are
  at most four legs. The leader is whoever has more points.
- Where the opponent lists a position's moves, for either side, it lists every legal one, including
  every join. Each strength's effort is set at five or more times that of the one before.

Nothing is proved about how well the opponent chooses, or that the search for a settled score or a
verdict comes to an end, or how soon. Those are only tested.

Two things are checked at run time. The opponent's move is checked against the legal moves on every
call, as is a hint that it chooses, and a saved game is replayed through the rules before it's used.

## What's only tested

Many of the tests compare with a sketch, which is a plain drawing of the board in characters that has
its own tiles, body and feet, and finds regions by flooding them (site/src/rules/sketch.tests).

- That the rulebook and those tables describe the game that's drawn. At every stage of generated games
  and boards, the legal moves, their cost, the regions and the scores agree with the sketch.
- That what a player sees is what was scored. On generated boards, the outlines and tints at every
  stage, and the shading at the end, are read back from their paths and compared with the sketch. So
  are the page's points and medals in some generated games, and what it says of each move and ending.
- The opponent's skill. It plays games out at random, and traces all the regions afresh in each. In 30
  endgames it does as well as perfect play. In nine chosen positions with seven to ten spaces left, it
  pays for a join when nothing else wins, answers one from far across the board, and avoids moves that
  lose to one. In one of those, its random games reach every ending, even those that need a paid join.
- The strengths. Over 12 games each, the Apprentice beats a player who guesses, and the Journeyman
  beats the Apprentice. The Master beats the Apprentice once from each side, and finds a win that the
  Journeyman misses. Such positions also show that the page plays at the strength that was chosen, and
  that a hint is the Master's.
- That the page keeps the rules for Undo and new games. Random sessions in two tabs, with reloads,
  finishing, playing on and links, agree with a plain model (site/src/sessions.tests). In chosen cases,
  no pick, hint or move reaches another game, the page takes its turn in a game that's brought back, an
  older save opens, and a damaged set-aside game is ignored without the loss of another.
- That a copied link opens in another browser with the tiles, points, joins and turn that were on the
  page, that a reload doesn't open it again, and when each message about links comes and goes. The
  tests refuse a copy through copier.stet, since their browser never does.
- That a page that's never shown saves nothing, and opens its link once when it is. One script has
  Chromium really prerender a link.
- That the page shows a settled score, a verdict, a slip or a hint only for its own position, and only
  from ten tiles on where that's the rule, however late the answer comes. Late in generated games, they
  agree with trying every ending (site/src/rules/perfect_play.tests). The last tile isn't judged, since
  it's never a choice.
- That looking back shows each position as it was in play, saves nothing, and closes when it should.
- That at 844 by 390 a whole game can be played by touch and looked back over without scrolling, and
  that the medals hang below the toenails at four sizes of screen. The offer to finish has room around
  its text, and its arrival moves no space or tile at 48 sizes, from 240 by 200 up.
- That on about 100 sideways screens from 640 by 300 up, the page fits with all of its notes and a long
  message, and so does "New game". "How to play" scrolls. That's at the usual size of text, in a font as
  narrow as Times, so with a wider one the wordiest pages may need a little scrolling.
- That in dark and light high contrast, the dots, the tiles' outlines and each mark of a turn stand out by
  3 to 1. A script compares pictures with and without each.
- The rest of the page: its other messages, touch and keys, hints, the Undo button, saving, two tabs at
  once, and the print.
- That the opponent moves, at the chosen strength, and hints, settled scores and verdicts arrive, even
  with no worker, or one that never starts. The page then freezes for about two seconds at each of the
  Master's early moves. The page tests refuse or stall a worker through worker_supply.stet. Scripts
  serve Chromium a worker's script that's held open, empty, late or slow, at the first job or a later one.

## The code

| In site/src | What's there |
|-|-|
| rules/ | The game, its claims and the opponent, with no vars or views. foresight.stet finds settled scores and verdicts, by way of search.stet. link.stet writes and reads a link's code. rulebook.stet and best_play.stet have the words that the claims use, and rules/proofs/ the longer proofs |
| art/ | The picture, as plain functions that return paths. pen.stet cuts the swelling lines |
| play.stet, hand.stet, hindsight.stet, commands.stet | The state: the games, the move that's being put together, the position that's looked back at, and the open dialog |
| links.stet, copier.stet | Copying and opening links, and the port by which a test refuses a copy |
| words.stet | What the page says about moves, scores and new games |
| worker_supply.stet | Runs a job on another core, gives up on a worker that doesn't start, and has the port by which a test takes the worker away |
| The rest | The views, starting from app.stet |

The scripts in test/ drive the built site in Chromium, for what a page test's browser can't do, which is
to prerender, load a real worker and force colors. They need only Python's own library.

It uses Stet's look, dialogs and shortcuts, and leaves four parts that might have fitted. extra/undo
keeps its history in memory, while the saved list of moves gives an Undo that outlasts a reload.
widgets/list_keys moves along one axis, and the spaces are a grid. widgets/tooltips would cover the
picture and can't be seen by touch, so a move is described in a fixed line beside it.
widgets/toasts go by a timer, while a message about a link has to last until something changes.

A saved game is valid only if the rules allow its moves. So after a change in rules/, `stet check` may
ask you to confirm, with `stet accept`, that old games can still be read. All the games are saved as one
value (rules/session.stet), so no save can change one and miss another. Older builds of the page can read
these saves. They keep your own set-aside game, but forget a friend's, and take the current one for yours.
Those from before "Look back" also forget which tiles were inherited or filled in.
