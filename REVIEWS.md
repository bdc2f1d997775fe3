# Reviews

## 2027-01-09, of f568957

No bug was found.

### What was tried

All of it was on the built site, in Chromium.

- 45 random games, opened by link, against a separate model of the rules. The final scores, joins, open
  spaces, 360 verdicts, 15 slips and 29 settled scores agreed. Links copied while looking back opened
  with the same points, joins and turn, and a link with an illegal move changed nothing.
- Odd links: empty, cut short, percent-encoded, with a fragment, a second `game` or a 25th tile. Also
  Back and Forward between links, two links at once, and a link while the Master thinks in another tab.
- Storage that's blocked, full or damaged, a refused or missing clipboard, and no worker.
- Double clicks and taps on the buttons that replace each other, 1,800 random steps by mouse, touch and
  keys, seven sizes of screen, and the print of a link against that of the same game played by hand.
- Ten-tile positions chosen to leave the most endings, up to 14,952. Each had its verdict within a second.

### For the owner to decide

These follow the tickets or README.md, but could cost a player a game.

1. **Playing by message rubs out your own game, with no warning.** Place a tile against the Apprentice.
   Open `?game=4-A15`, place "Continue both" at A2, and then open the reply, `?game=4-A15-A22-A33`. The
   page says "Undo brings back your last game.", but that's now the friend's game at two tiles, and the
   game against the Apprentice is gone for good. Opening the first link again does the same. Only one
   game is set aside, and "New game" warns before it rubs that one out, but a link can't. Should a link
   leave it alone when the game that it replaces came from a link too?
2. **A friend's finished game can't be brought back.** In a new browser, open H's link from TICKET.md, and
   press "Play again", or look back and press "Play on from here". Undo is disabled, and the link has
   left the address, so the engraving comes back only from the friend's message. For a game of your own,
   Undo brings it back. Should it here too, at least when nothing else is set aside?
3. **Two tabs that move in the same instant keep only one of the moves,** and neither says so. Both then
   show the same game. It took a script to do it.
4. **A damaged current game takes the set-aside one with it.** With an illegal tile written into the saved
   current game by hand, the page opens an empty board with no message, though the other game is sound.

## 2027-01-09, a second review, of 84e72e1

No bug was found in the rules or in ordinary play. The first case for the owner loses a game, and is a
bug if a browser ever does it unasked.

### What was tried

This one looked where the first didn't, again on the built site in Chromium. Each held up, apart from
the cases below.

- 37 games against the three strengths, with moves made by keyboard, beside a new model of the rules.
  It agreed with 191 tried moves, 36 uses of "Finish the picture" and its Undo, and 481 hints while
  looking back. Undo gave each game back after "Play on from here", before or after the page's answer.
- 40 prints of random games, which are well-formed XML and count their feet and legs rightly.
- A worker's script that's missing, cut short, empty, stalled or replaced by HTML, and going offline
  after the page has loaded. After 60 dropped hints, the opponent still answered within a second.
- A page that's frozen or left while the Master thinks, a link in a background tab or a prerendered
  one, and a killed browser.
- Tabs still open on three older builds. The two from before "Look back" say that they couldn't save,
  and leave both games as they were.
- A held Enter, keys behind a dialog, Caps Lock, shifted digits and the number pad. Dark mode, high
  contrast, and whole games by touch at ten sizes of screen.

### For the owner to decide

The first review's four cases still stand.

1. **A link that's only prerendered replaces your game, and rubs out the one set aside.** Place a tile,
   start a new game, and place a tile in that. In another tab, open a page on the same site that holds
   `<script type="speculationrules">{"prerender":[{"urls":["/?game=3-D64"]}]}</script>`, and close it.
   The link was never shown, yet the first tab now has its game. Undo brings back the second game, and
   the first is gone. Chrome can also prerender an address that it suggests while you type, so typing
   a link again might do this before Enter. That couldn't be tried here, with no address bar.
2. **The opponent waits for as long as the worker's script does.** Load the page, have the server hold
   the request for `assets/worker-jobs-*.js` open, and place a tile against the Apprentice. After 130
   seconds it still says "The Anatomist is tracing the outlines…", and it moves only when the connection
   drops. Undo and a new move don't help, and an empty script stalls it too. An earlier ticket says that
   the opponent always takes its turn. Should it give up on the worker after a few seconds?
3. **A short phone on its side has to scroll,** though README.md begins by saying that a phone doesn't.
   At the ending of G's link, the page is 31 pixels too tall at 800 by 304, and 97 at 568 by 320. At the
   latter, the offer to finish also moves the tiles and spaces as it arrives, so a tap can miss. The
   ticket's 844 by 390 fits, as do 667 by 375 and 640 by 360. What's the smallest screen that has to?
4. **With a dark high-contrast theme, the dots and the tray can hardly be seen.** Emulate
   `forced-colors: active` and a dark scheme, and open the page. It says "Pick a dotted space.", but the
   dots are white on cream, and the tiles' outlines are dark brown on black until a space is picked.
5. **`?Game=4-A15-A22` and `?GAME=4-A15-A22` are ignored with no message.** The page shows your own game,
   which could be taken for the friend's. README.md says that other parameters are ignored, but links
   are meant to be typed. Should these open, or say "That link isn't a game."?
6. **A killed browser loses the latest moves, and doesn't say so.** With a game saved, open `?game=4-A15`,
   place a tile, and kill the browser eight seconds later. It reopens on the earlier game. That's how the
   browser keeps its storage, and README.md doesn't mention it.
