# How Many Legs

This is a game for two people, or for one against the page. An elephant's body is at the top of an
engraving, its feet are at the bottom, and nothing is drawn between them. You take turns filling the 24
spaces there with tiles that continue, bend or join its outlines. The Anatomist wants true legs, and the
Illusionist wants the sky and the ground to leak into them.

## The rules

The outlines divide the picture into regions. Each region scores once, by what it touches, whoever drew it.

| A region that touches | Is | And scores |
|-|-|-|
| the body and a foot | a leg | 3 for the Anatomist |
| the sky and a foot | a leak | 2 for the Illusionist |
| the body and the ground | a leak | 2 for the Illusionist |
| anything else | an honest gap, or pinched off | nothing |

- The Illusionist places the first tile, and the Anatomist the last. The player with more points wins,
  and a draw is possible.
- A tile must extend an outline, from the body's end or the feet's, and outlines always meet across tile
  edges.
- A move must leave every empty space with a tile that fits its neighbors.
- A join merges or forks outlines. Each player has two, since with no limit most strips were pinched off
  before they scored. A join is free in a space where no other kind of tile could go.
- The spaces are laid like bricks, and every tile has an outline at its top and its bottom. So outlines
  only run downward, and no region can be both a leg and a leak.
- A region scores as soon as it links the top to the bottom, since no later tile can change what it touches.

SPEC.md left open who starts, the shape of the grid, the limit on joins and when a region scores, so those
are this page's choices.

## Running it and playing

The page is written in Stet. Run these commands in this folder.

    stet run --watch    # serves it at http://127.0.0.1:8080, and needs Node 22.15 or later
    stet test           # runs the tests, a few of them in Chromium
    stet test --scripts # also drives the built site from test/, and needs Python 3
    stet prove          # proves the claims
    stet release        # writes the site to site/dist

To move, pick a dotted space and a tile, in either order. Pointing at a move tries it first, and on a
touch screen the first tap does. The spaces run from A1 at the top left to D6, and the tiles are numbered
1 to 9 in the tray's order.

For an example, start the server and open <http://127.0.0.1:8080/?game=4-A61-D52-A11>. Three tiles are
down, and it's the Anatomist's turn. Pick C6, and then the first tile, "Continue on the left". The page says:

> The Anatomist continued an outline at C6. Body meets foot: 3 to the Anatomist.

"New game" offers three, four or five feet, and a friend or three strengths of opponent. "Hint" tries the
Master's move, which takes a few seconds and is dropped if you pick something first. "How to play" lists
the keys, and a shortcut acts once, however long it's held. After the last tile, the page shades the
illusion, and you can save it as an SVG print. A region that touches nothing is gray, with upright lines.

## The page's other rules

### Undo and new games

- Undo takes back the latest move that a person made, along with the page's answer. Tiles that a game
  inherited, from a link or "Play on from here", are nobody's moves.
- "Start", "Play again", "Play the other side", "Play on from here" and a link each begin a game at once.
  They set the old one aside, finished or not, if a person placed a tile in it. Otherwise it's dropped,
  and whatever was already set aside stays.
- A game that a link opened is a friend's. Any other is your own, even if it's played on from a friend's,
  or was saved before the page told them apart.
- When a friend's game is set aside, it replaces only another friend's, and your own stays behind it. One
  of your own replaces both. "New game" says which games it would rub out.
- With no move to take back, Undo brings back the latest game that was set aside, as it was, and the page
  moves if it was its turn. The newer game is dropped, with any pick, hint or move that was on its way.
  The page says "Undo brings back your last game." exactly while the next Undo would.

### Finishing early

- A score is settled when every legal way of filling the board gives the same final points, counting the
  joins that are left. From ten tiles on, on a person's turn, the page says so and offers "Finish the
  picture". You can still play on by hand.
- Finishing fills the board with legal moves, and ends with that score. It counts as one move for Undo.

### Looking back

- A finished game offers "Look back", which opens at the last tile. Its buttons and the left and right
  arrows step between 0 and 24 tiles. Nothing can be placed, and nothing is saved.
- It closes by its button, Esc, a reload, or any change to the game in any tab.
- From ten tiles on, an unfinished position has an exact verdict, which is who wins with best play, or a
  draw. From the eleventh on, a tile that worsened the verdict for its player is a slip, and the page names
  a move that would have kept it. Winning by less isn't a slip. Neither is ever shown during play.
- A hint is for whoever was to play. From ten tiles on, it's a move that keeps the verdict, in place of the
  Master's.
- At an unfinished position, "Play on from here" starts a game with those tiles, joins and turn, and the
  same feet, opponent and side.

### Links

- A link is the page's address, then `?game=`, the number of feet, and each tile in the order played. A tile
  is a hyphen, its space and its number, as in the example above. Small letters work too, and any other
  parameter is ignored.
- "Copy a link" copies the position that's shown, even while looking back, without any tile that's only
  tried or hinted. It changes no game, pick or hint. The page says "Link copied." until the position
  changes. If the browser won't copy, a dialog shows the link, and keeps it even if the page moves.
- Opening a link starts a game between two people, or shows a finished game's ending. The link then leaves
  the address, so that a reload keeps your later moves.
- A link that's malformed, or has an illegal move, changes nothing. The page says "That link isn't a game."
  and leaves it in the address, until you next change the game in any tab. The page's own move doesn't count.

### In the browser

- The games outlast a reload, and are the same in every tab. A tab that has missed a change catches up when
  you next try to change the game there, and drops that attempt.
- A set-aside game that's damaged or breaks the rules is ignored, and the other games are kept.
- A page that's loaded ahead of time, or in a background tab, changes nothing until it's first shown. Its
  link then opens once, over the games as they are by then.
- The opponent, hints, settled scores and verdicts run in workers, so they hold up no move or step. If a
  worker hasn't started in five seconds, and no other is busy, the page does that work itself until it's
  reloaded. One that has started takes as long as it needs.
- A sideways screen of at least 640 by 300 pixels shows the whole game without scrolling.
- In a high-contrast theme, the picture and the tiles that fit keep their colors, with bolder marks. The
  latest tile has a double border, and a tile that doesn't fit has a dashed one.

### Limits

- Stet's pages are experimental, and this one has been tried only in Chromium.
- "How to play" scrolls, and a screen under 640 by 300 may too. The fit was measured at the usual size of
  text, in a font as narrow as Times, so with a wider one the wordiest pages may scroll a little.
- Without a worker, the page freezes for about two seconds at each of the Master's early moves.
- A settled score or a verdict takes time. The slowest of 20,000 positions took just under a second.
- If two tabs save within a few milliseconds, the later one may replace the other's move.
- A browser that's killed may lose the latest moves.
- A damaged current game takes those that are set aside with it. If only the note of whose game it is has
  been damaged, the current game is kept, and just the others are lost.
- An older build of the page keeps your own set-aside game, but forgets a friend's, and takes the current
  one for yours. One from before "Look back" also forgets which tiles were inherited or filled in.

## What's proved

These hold for every position, taking the tables of tiles and of feet as given. The claims' words, such as
a legal move and best play, are defined apart from the code that they judge.

- Outlines always meet, and every empty space has a tile that fits. A move is allowed, and a join is paid
  for, exactly as the rules above say. The reason given for refusing a move is true.
- A game starts with an empty board and two joins each, and ends after 24 turns. Nobody is ever stuck, and
  every empty space that an outline has reached has a legal move.
- A move places just its own tile, passes the turn, and takes a join only from its player. A refused one
  changes nothing.
- Two places count as one region exactly when a way between them crosses no outline. Until the board is
  full, that way has to keep to what's been drawn and to the sides of spaces.
- The regions that score are exactly the legs and leaks, each once, for 3 and 2 points. None qualifies in
  two ways, nobody's points ever fall, and there are at most four legs. Whoever has more points leads.
- Undo goes back to just before a person's latest move, and never into inherited tiles. With no such move,
  it brings back exactly the latest game that was set aside, and it's refused only if there's none.
- A new game, playing on and a link set aside and replace exactly the games that the rules above say.
  Playing on keeps that position's tiles, joins and turn, and the setup.
- Your latest own game in which you placed a tile is never lost by opening a link, or by moving, finishing,
  undoing, playing on or starting afresh in a link's game.
- The code after `?game=` is read back as exactly the position that it was made from. It's accepted exactly
  when its form is right and its moves are legal. Copying a link never touches the saved games.
- A score is found to be settled exactly when it is. Finishing is allowed exactly on a person's turn, fills
  the board legally, and ends with the settled score if there's one. Undo then gives back the game as it was.
- A verdict names a player exactly when they can force a win, and comes with a legal move that keeps it. A
  slip is found exactly when there was one, and the better move would have won or drawn, as is said.
- Where the opponent lists a position's moves, it lists every legal one, including every join. Each
  strength's effort is set at five or more times that of the one before.

Two things are checked on every call instead. A move or a hint that the opponent chooses is checked against
the legal moves, and a saved game is replayed through the rules before it's used.

## What's only tested

- The rulebook and the tables describe the game that's drawn, and what a player sees is what was scored.
  The tests compare them with a sketch in characters, which finds its regions by flooding them.
- The opponent plays well. It plays games out at random, tracing the regions afresh in each. It matches
  perfect play in the endgames that were tried, and each strength beats a weaker player.
- The search for a settled score or a verdict comes to an end.
- The page passes the right things to the rules, and shows and saves their answers. That covers its words,
  touch and keys, hints, when it offers to finish, which position it copies, reloads, several tabs, damaged
  saves and the print. Random sessions in two tabs are compared with a plain model of Undo.
- The page fits the screen, and the offer to finish moves no space or tile. In high contrast, its marks
  stand out by 3 to 1.
- The page carries on without workers, and changes nothing before it's shown.

## The code

The code has its own names for two things. A `Game` in the code is one position, and a `Contest` is a whole game,
with its setup and its moves. A `Session` is the current Contest, with any that are set aside.

| In site/src | What's there |
|-|-|
| app.stet | It's the page's top view, and the place to start reading. |
| rules/ | These are the game, its claims, the opponent and the links' codes, with no vars or views. rulebook.stet and best_play.stet define the claims' words, and proofs/ has the longer proofs. |
| art/ | These plain functions return the picture's paths. |
| play.stet, hand.stet, hindsight.stet | They hold the saved games, the move that's being put together, and looking back. |
| shown.stet | It says which position and hint are on the page. |
| commands.stet, links.stet, copier.stet | They run the toolbar and the keys, and copy and open links. |
| words.stet | It has what the page says about moves, scores and new games. |
| worker_supply.stet | It runs the long jobs in workers, and gives up on one that stalls. |
| The other .stet files | They're views. Their layouts for each size of screen are in site/style.css. |

A module's tests are beside it, and undo.tests, saving.tests, screens.tests and sessions.tests cover the
subjects that span several. They write moves as a link does, and share the games in rules/samples.tests and
the helpers in steps.tests. The scripts in test/ do what a page test's browser can't, which is to prerender,
load a real worker and force colors. They need only Python's own library.

A saved game is valid only if the rules allow its moves. So after a change in rules/, `stet check` may ask
you to confirm, with `stet accept`, that old games can still be read.

The page uses Stet's look, dialogs and shortcuts, and leaves four parts that might have fitted. extra/undo
keeps its history in memory, and this Undo has to outlast a reload. widgets/list_keys moves along one axis,
and the spaces are a grid. widgets/tooltips would cover the picture, and can't be seen by touch.
widgets/toasts go by a timer, while a message about a link has to last until something changes.
