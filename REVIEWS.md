# Reviews

## 2027-01-09, of f568957

No bug was found.

### What was tried

All of it was on the built site, in Chromium.

- 45 random games, opened by link, against a separate model of the rules. The final scores, joins, open
  spaces, 360 verdicts, 15 slips and 29 settled scores agreed. Links copied while looking back opened
  with the same points, joins and turn, and a link with an illegal move changed nothing.
- Odd links: empty, cut short, percent-encoded, with a fragment, a second `game` or a 25th tile. Also
  Back and Forward between links, two links at once, and a link while the Master thinks in another tab.
- Storage that's blocked, full or damaged, a refused or missing clipboard, and no worker.
- Double clicks and taps on the buttons that replace each other, 1,800 random steps by mouse, touch and
  keys, seven sizes of screen, and the print of a link against that of the same game played by hand.
- Ten-tile positions chosen to leave the most endings, up to 14,952. Each had its verdict within a second.

### For the owner to decide

These follow the tickets or README.md, but could cost a player a game.

1. **Playing by message rubs out your own game, with no warning.** Place a tile against the Apprentice.
   Open `?game=4-A15`, place "Continue both" at A2, and then open the reply, `?game=4-A15-A22-A33`. The
   page says "Undo brings back your last game.", but that's now the friend's game at two tiles, and the
   game against the Apprentice is gone for good. Opening the first link again does the same. Only one
   game is set aside, and "New game" warns before it rubs that one out, but a link can't. Should a link
   leave it alone when the game that it replaces came from a link too?
2. **A friend's finished game can't be brought back.** In a new browser, open H's link from TICKET.md, and
   press "Play again", or look back and press "Play on from here". Undo is disabled, and the link has
   left the address, so the engraving comes back only from the friend's message. For a game of your own,
   Undo brings it back. Should it here too, at least when nothing else is set aside?
3. **Two tabs that move in the same instant keep only one of the moves,** and neither says so. Both then
   show the same game. It took a script to do it.
4. **A damaged current game takes the set-aside one with it.** With an illegal tile written into the saved
   current game by hand, the page opens an empty board with no message, though the other game is sound.
