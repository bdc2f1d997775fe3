/* The look of the whole page, and every rule that depends on the screen's size. A screen gets exactly
   one of three layouts:

     Upright   It's no wider than it's tall. Everything is in one column.
     Wide      It's sideways, at least 860 pixels wide and over 600 tall. The picture is on the left.
     Compact   It's any other sideways screen. That's a tighter Wide, and tightens again if it's short.

   A view's own sheet in src/ is the same at every size. Those come after this one, so a rule here
   outranks theirs by naming a parent too, as in `.player .points`. src/screens.tests tries both
   sides of each step in size. */
@import "stet/look";

@palette { color: #8a3b1e; gray: warm; buttons: ink }

:root {
  --ink: #2a2018;
  --soft-ink: #66574a;
  --page: #f2e9d5;
  --paper: #fbf6e9;
  --rule: #cbbb9d;
  --anatomist: #9a3c1a;
  --illusionist: #1f5a7a;
  --font-sans: "Iowan Old Style", "Palatino Linotype", Palatino, "Book Antiqua", Georgia, serif;
  --font-heading: var(--font-sans);
  --font-size: 16px;
  --radius: 4px;
}

:where(h1, h2, p) { margin: 0 }
html, body { background: var(--page); color: var(--ink) }

button:not(.plain, .primary) { border: 1px solid var(--rule); background: none; color: var(--ink) }
button:not(.plain, .primary):hover:enabled { border-color: var(--ink); background: var(--paper) }

.side-anatomist, .turn-anatomist { --side: var(--anatomist) }
.side-illusionist, .turn-illusionist { --side: var(--illusionist) }

main { display: grid; margin: 0 auto; background: none; color: var(--ink) }
main > header { align-content: center; text-align: center }
main > header p { display: none; color: var(--soft-ink); font-style: italic; font-size: .9rem; line-height: 1.3 }
h1 { font-size: 1.6rem; font-weight: 500; font-variant: small-caps; letter-spacing: .04em }

figure { margin: 0; padding: 4px 4px 0; background: var(--paper); box-shadow: 0 1px 2px #4a371c40, 0 8px 28px #4a371c24 }
.sheet { position: relative; container-type: inline-size; outline: 1.5px solid var(--ink) }

/* A high-contrast theme leaves the picture's colors alone, so what lies on it has to keep its own. */
@media (forced-colors: active) { .sheet { forced-color-adjust: none } }

figcaption { margin: 0; color: var(--ink); font-size: .85rem; font-style: italic; line-height: 1.7; text-align: center }

/* It has room for the longest message, so that the tiles never move from under the pointer. */
.commentary { min-height: 5.1rem; line-height: 1.3 }
.prompt { color: var(--side); font-weight: 700 }
.prompt.result { color: var(--ink); font-size: 1.4rem }
.news { margin-top: 2px; color: var(--soft-ink); font-size: .93rem }
.news.complaint { color: var(--ink); font-style: italic }
.commentary.looking-back { min-height: 8.8rem }
.slip { font-size: .93rem; font-weight: 700 }
.notes { display: flex; flex-wrap: wrap; column-gap: .4em; font-size: .93rem }
.last-game { font-style: italic }
.link-news { font-weight: 700 }

/* Where the row is too short, a label takes two lines, so that the toolbar gets no taller. */
main > footer { display: flex; gap: 6px }
main > footer button { flex: auto; padding: 0 4px; font-size: .9rem; line-height: 1.1; white-space: normal }

dialog { border: 1px solid var(--ink); background: var(--paper); color: var(--ink) }
dialog h2 { font-size: 1.5rem; font-weight: 500; font-variant: small-caps; letter-spacing: .04em }


/* UPRIGHT. The tiles are just under the picture. */

@media (orientation: portrait) {
  main { gap: 8px; align-content: start; max-width: 46rem; padding: 8px 10px 24px }
  main > header { grid-area: 1 / 1 }
  main > .scoreboard { grid-area: 2 / 1 }
  main > figure { grid-area: 3 / 1 }
  main > .offer { grid-area: 1 / 1 / 4 }
  .scoreboard .player { row-gap: 3px; padding-block: 4px 6px }
}


/* WIDE AND COMPACT. The picture has the first column to itself. It's 1.25 times as wide as it's tall,
   so each layout gets its width from the screen's height, less room for the caption and the margins. */

@media (orientation: landscape) {
  main { justify-content: center; align-content: stretch; min-height: 100dvh }
  main > * { grid-column: 2 }
  main > figure { grid-area: 1 / 1 / -1; align-self: center }
}

/* With Wide's width, the title is at the left, even on a screen that's too low for Wide. */
@media (orientation: landscape) and (width >= 860px) { main > header { text-align: start } }

/* Up to 740 pixels tall, even Wide has no room for a second row of buttons in the ending. */
@media (orientation: landscape) and (height <= 740px), (orientation: landscape) and (width < 860px) {
  main > .ending { padding-top: 8px }
  .ending .row { flex-wrap: nowrap; gap: 6px }
  .ending button { padding-inline: 4px; font-size: .9rem; line-height: 1.1; white-space: normal }
}


/* WIDE. At 860 pixels, its 20rem column and its margins leave 448 for the picture. That column needs
   about 600 pixels of height, even with its gaps closed up. */

@media (orientation: landscape) and (width >= 860px) and (height > 600px) {
  main {
    /* The gaps open up as the window grows from 600 to 690 pixels tall. */
    --air: clamp(1px, (100dvh - 600px) / 5, 18px);
    grid-template-columns: minmax(0, max(30rem, (100dvh - 104px) * 1.25)) clamp(20rem, 26vw, 24rem);
    grid-template-rows: 1fr repeat(5, auto) 1fr;
    gap: 0 36px;
    padding: var(--air) 28px;
  }

  main > header { grid-row: 2 }
  main > header p { display: block }
  main > .offer { grid-row: 2; margin-bottom: max(-4px, 4px - var(--air)) }
  main > .scoreboard { grid-row: 3; margin-block: min(var(--air), 14px) }
  main > .commentary { grid-row: 4; margin-bottom: 4px }
  main > :is(.tray, .ending, .look-back) { grid-row: 5 }
  main > footer { grid-row: 6; flex-wrap: wrap; margin-top: max(var(--air), 6px) }
  main > footer button { flex-basis: 30%; font-size: 1rem }
  main > figure { padding: 16px 16px 0 }
  figcaption { font-size: 1.15rem; line-height: 44px }
  h1 { font-size: 2.2rem; line-height: 1.15 }
}


/* COMPACT. From 640 by 300, it needn't scroll. */

@media (orientation: landscape) and (height <= 600px), (orientation: landscape) and (width < 860px) {
  main {
    /* The picture takes about half the width. Within that range it leaves 22.5rem, which is 332 pixels
       for the words and buttons, and 28 for the gap and the padding. */
    --picture-share: clamp(46vw, 100vw - 22.5rem, 52vw);
    grid-template-columns: min((100dvh - 40px) * 1.25, var(--picture-share)) minmax(0, 26rem);

    /* The commentary takes the spare height, so a longer message moves no tile. */
    grid-template-rows: auto auto 1fr auto auto auto;
    gap: 4px 12px;
    padding: 6px 8px;
  }

  h1 { font-size: 1.2rem; line-height: 1.1 }
  figcaption { line-height: 24px }

  .scoreboard .player { grid-template: "name points" auto "tally joins" auto / 1fr auto; gap: 0 6px; padding: 2px 8px 3px }
  .player h2 { font-size: .95rem }
  .player .points { font-size: 1.7rem }
  .player .goal { display: none }

  .commentary, .commentary.looking-back { min-height: 0; line-height: 1.2 }
  .prompt.result { font-size: 1.15rem }
  .news, .slip { font-size: .85rem }
  .notes { font-size: .8rem }

  .tray { display: grid; gap: 7px; padding-bottom: 4px }
  .tray h2 { position: absolute; clip-path: inset(50%) }
  .tray .tiles { gap: 6px }
  .tray .tile svg { max-height: 11dvh }
}

/* A short screen has no room for the title. Nor has a slightly taller one that's narrow, where the
   words take more lines. 840 isn't Wide's 860, so that a phone of 844 by 390 keeps its title. */
@media (orientation: landscape) and (height <= 380px), (orientation: landscape) and (height <= 440px) and (width <= 840px) {
  h1 { position: absolute; clip-path: inset(50%) }
}

/* A short screen has smaller text, and its buttons and tiles shrink with it, down to 300 pixels. */
@media (orientation: landscape) and (height <= 380px) {
  main {
    /* Over those 80 pixels, a button loses 14 of a touch screen's 44, and 14 / 80 is .175. */
    --button-height: clamp(30px, 30px + (100dvh - 300px) * .175, 44px);

    /* A tile's .17 takes it from 28 pixels to 41.6, just under the 11dvh that it has past 380. */
    --tile-height: max(28px, 28px + (100dvh - 300px) * .17);
    row-gap: 3px;
    padding-block: 1px 4px;
  }

  main > :is(footer, .offer, .ending, .look-back) button { min-height: var(--button-height); padding-block: 0; font-size: .85rem }
  main > figure { margin-top: 3px }

  .scoreboard .player { padding: 1px 6px; line-height: 1.1 }
  .player h2 { font-size: .9rem }
  .player small { font-size: .75rem }
  .player :is(.tally, .joins) { font-size: .8rem }

  .prompt, .verdict { font-size: .9rem }
  .prompt.result { font-size: 1rem }
  .news, .slip { font-size: .8rem; line-height: 1.15 }
  .notes { font-size: .75rem; line-height: 1.15 }

  .offer .settled { padding: 2px 2px 2px 8px; font-size: .8rem; line-height: 1.1 }
  .settled p { margin-block: 0 }
  .tray .tile svg { max-height: var(--tile-height) }
  main > .look-back { row-gap: 4px }

  main > .ending { gap: 2px; padding-top: 3px }
  .ending h2 { font-size: 1.05rem; line-height: 1.15 }
  .ending .answer { margin-bottom: 3px; font-size: .85rem; line-height: 1.15 }
}


/* THE OFFER'S ROOM. A settled score may come at any moment, so every layout keeps room for the offer
   to finish, and its arrival moves nothing. 54 pixels is a touch screen's button, with the offer's
   padding and border. */

main { --offer-height: 54px }
main > .offer { position: sticky; top: 8px; z-index: 2 }

/* In Upright it covers the title, and stays in view as far down as the picture goes. */
@media (orientation: portrait) {
  main > header { min-height: var(--offer-height) }
  main > .offer { align-self: start }
}

/* Beside the picture, it stands at the bottom of its room, and can't stretch it. */
@media (orientation: landscape) { main > .offer { display: grid; align-content: end; align-self: stretch; contain: size } }

/* In Wide it takes the place of the line under the title, which no other layout shows. */
main > header p { align-content: center; min-height: var(--offer-height) }
main:has(.settled) > header p { visibility: hidden }

/* In Compact it has a row of its own, for as long as there are tiles to place. */
@media (orientation: landscape) and (height <= 600px), (orientation: landscape) and (width < 860px) {
  main:has(.tray) > .offer { height: var(--offer-height) }
}

/* That row shrinks with a short screen's buttons, if it's wide enough for the offer to take two lines. */
@media (orientation: landscape) and (height <= 380px) and (width >= 640px) {
  main { --offer-height: calc(var(--button-height) + 8px) }
}


/* DIALOGS. They lie over the layout, so they go by the room that they need themselves. */

@media (orientation: landscape) and (height <= 600px) {
  dialog { max-height: calc(100dvh - 8px); padding: 10px 14px }
  dialog h2 { font-size: 1.2rem; line-height: 1.1 }
}

/* In New game, each question goes beside its choices, so that the warning and Start are in view. */
@media (orientation: landscape) and (height <= 600px) and (width >= 640px) {
  .new-game { width: min(42rem, 100vw - 16px); max-width: none }
  .new-game form { gap: clamp(4px, 5dvh - 11px, 16px) }
  .new-game fieldset { flex-wrap: nowrap; align-items: center }
  .new-game legend { float: left; flex: none; width: 7.5rem; margin: 0; font-size: .85rem; line-height: 1.1 }
  .new-game :is(label, button) { min-height: clamp(34px, 11dvh, 44px); padding-block: 0 }
  .new-game label { padding-inline: 8px; font-size: .9rem }
  .new-game p { font-size: .85rem; line-height: 1.2 }
  .new-game footer { margin: 0 }
}
