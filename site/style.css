@import "stet/look";

@palette { color: #8a3b1e; gray: warm; buttons: ink }

:root {
  --ink: #2a2018;
  --soft-ink: #66574a;
  --page: #f2e9d5;
  --paper: #fbf6e9;
  --rule: #cbbb9d;
  --anatomist: #9a3c1a;
  --illusionist: #1f5a7a;
  --font-sans: "Iowan Old Style", "Palatino Linotype", Palatino, "Book Antiqua", Georgia, serif;
  --font-heading: var(--font-sans);
  --font-size: 16px;
  --radius: 4px;
}

:where(h1, h2, p) { margin: 0 }
html, body { background: var(--page); color: var(--ink) }

button:not(.plain, .primary) { border: 1px solid var(--rule); background: none; color: var(--ink) }
button:not(.plain, .primary):hover:enabled { border-color: var(--ink); background: var(--paper) }

.side-anatomist, .turn-anatomist { --side: var(--anatomist) }
.side-illusionist, .turn-illusionist { --side: var(--illusionist) }

/* On a phone everything is in one column, with the tiles just under the picture. */
main {
  display: grid;
  gap: 8px;
  align-content: start;
  max-width: 46rem;
  margin: 0 auto;
  padding: 8px 10px 24px;
  background: none;
  color: var(--ink);
}

/* A settled score may come at any moment. The heading keeps room for it, so that it moves nothing. */
main > .offer { grid-area: 1 / 1 / 4; align-self: start; position: sticky; top: 8px; z-index: 2 }
main > header { grid-area: 1 / 1; align-content: center; min-height: 54px; text-align: center }
main > .scoreboard { grid-area: 2 / 1 }
main > figure { grid-area: 3 / 1 }

main > header p { display: none; color: var(--soft-ink); font-style: italic; font-size: .9rem; line-height: 1.3 }
h1 { font-size: 1.6rem; font-weight: 500; font-variant: small-caps; letter-spacing: .04em }

figure { margin: 0; padding: 4px 4px 0; background: var(--paper); box-shadow: 0 1px 2px #4a371c40, 0 8px 28px #4a371c24 }
.sheet { position: relative; container-type: inline-size; outline: 1.5px solid var(--ink) }

/* A high-contrast theme leaves the picture's colors alone, so what lies on it has to keep its own. */
@media (forced-colors: active) { .sheet { forced-color-adjust: none } }

figcaption { margin: 0; color: var(--ink); font-size: .85rem; font-style: italic; line-height: 1.7; text-align: center }

/* It has room for the longest message, so that the tiles never move from under the pointer. */
.commentary { min-height: 5.1rem; line-height: 1.3 }
.prompt { color: var(--side); font-weight: 700 }
.prompt.result { color: var(--ink); font-size: 1.4rem }
.news { margin-top: 2px; color: var(--soft-ink); font-size: .93rem }
.news.complaint { color: var(--ink); font-style: italic }
.commentary.looking-back { min-height: 8.8rem }
.slip { font-size: .93rem; font-weight: 700 }
.notes { display: flex; flex-wrap: wrap; column-gap: .4em; font-size: .93rem }
.last-game { font-style: italic }
.link-news { font-weight: 700 }

/* Where the row is too short, a label takes two lines, so that the toolbar gets no taller. */
main > footer { display: flex; gap: 6px }
main > footer button { flex: auto; padding: 0 4px; font-size: .9rem; line-height: 1.1; white-space: normal }

dialog { border: 1px solid var(--ink); background: var(--paper); color: var(--ink) }
dialog h2 { font-size: 1.5rem; font-weight: 500; font-variant: small-caps; letter-spacing: .04em }

@media (orientation: landscape) and (max-height: 600px) {
  dialog { max-height: calc(100dvh - 8px); padding: 10px 14px }
  dialog h2 { font-size: 1.2rem; line-height: 1.1 }
}

/* Beside the picture, the offer's room doesn't depend on what's in it. It stands at the bottom. */
@media (orientation: landscape) { main > .offer { display: grid; align-content: end; align-self: stretch; contain: size } }

/* In a wide window the picture is as large as will fit, with the rest beside it. */
@media (min-width: 860px) and (orientation: landscape) {
  main {
    /* The gaps close up in a window that's less than 690 pixels tall. */
    --air: clamp(1px, (100dvh - 600px) / 5, 18px);
    grid-template-columns: minmax(0, max(30rem, (100dvh - 104px) * 1.25)) clamp(20rem, 26vw, 24rem);
    grid-template-rows: 1fr repeat(5, auto) 1fr;
    gap: 0 36px;
    justify-content: center;
    align-content: stretch;
    max-width: none;
    min-height: 100dvh;
    padding: var(--air) 28px;
  }

  main > * { grid-column: 2 }
  main > .offer { grid-area: 2 / 2; margin-block: 0 max(-4px, 4px - var(--air)) }
  main:has(.settled) > header p { visibility: hidden }
  main > header { grid-area: 2 / 2; text-align: start }
  main > header p { display: block; align-content: center; min-height: 54px }
  main > .scoreboard { grid-area: 3 / 2; margin-block: min(var(--air), 14px) }
  main > .commentary { grid-row: 4; margin-bottom: 4px }
  main > :is(.tray, .ending, .look-back) { grid-row: 5 }
  main > footer { grid-row: 6; flex-wrap: wrap; margin-top: max(var(--air), 6px) }
  main > footer button { flex-basis: 30%; font-size: 1rem }
  main > figure { grid-area: 1 / 1 / -1; align-self: center; padding: 16px 16px 0 }
  figcaption { font-size: 1.15rem; line-height: 44px }
  h1 { font-size: 2.2rem; line-height: 1.15 }
}

/* A smaller sideways screen has the picture on the left too. From 640 by 300, it needn't scroll. */
@media (orientation: landscape) and (max-height: 600px), (orientation: landscape) and (width < 860px) {
  main {
    grid-template-columns: min((100dvh - 40px) * 1.25, clamp(46vw, 100vw - 22.5rem, 52vw)) minmax(0, 26rem);
    grid-template-rows: auto auto 1fr auto auto auto;
    gap: 4px 12px;
    justify-content: center;
    align-content: stretch;
    max-width: none;
    min-height: 100dvh;
    padding: 6px 8px;
  }

  main > :is(header, .scoreboard, .commentary, .offer, .tray, .ending, .look-back, footer) { grid-area: auto / 2; margin: 0 }
  main:has(.tray) > .offer { height: var(--offer-height, 54px) }
  main > header { min-height: 0 }
  main > header p { display: none }
  main > footer { flex-wrap: nowrap }
  main > footer button { flex-basis: auto; font-size: .9rem }
  main > figure { grid-area: 1 / 1 / -1; align-self: center; padding: 4px 4px 0 }
  figcaption { font-size: .85rem; line-height: 24px }
  h1 { font-size: 1.2rem; line-height: 1.1 }
  .commentary, .commentary.looking-back { min-height: 0; line-height: 1.2 }
  .prompt.result { font-size: 1.15rem }
  .news, .slip { font-size: .85rem }
  .notes { font-size: .8rem }
}

/* A short one has no room for the title. */
@media (orientation: landscape) and (max-height: 380px), (orientation: landscape) and (max-height: 440px) and (max-width: 840px) {
  h1 { position: absolute; clip-path: inset(50%) }
}

/* Its buttons get lower as it does, and its text is smaller. */
@media (orientation: landscape) and (max-height: 380px) {
  :root { --button-height: clamp(30px, 30px + (100dvh - 300px) * .175, 44px) }
  main { row-gap: 3px; padding-block: 1px 4px }
  main > :is(footer, .offer, .ending, .look-back) button { min-height: var(--button-height); padding-block: 0; font-size: .85rem }
  main > figure { margin-top: 3px }
  .prompt, .verdict { font-size: .9rem }
  .prompt.result { font-size: 1rem }
  .news, .slip { font-size: .8rem; line-height: 1.15 }
  .notes { font-size: .75rem; line-height: 1.15 }
}

/* The offer is lower too, if there's width enough for it to take just two lines. */
@media (orientation: landscape) and (max-height: 380px) and (min-width: 640px) { main { --offer-height: calc(var(--button-height) + 8px) } }
