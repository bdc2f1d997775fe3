h2 { margin-bottom: 6px; color: var(--soft-ink); font-size: .75rem; font-weight: 400; letter-spacing: .1em; text-transform: uppercase }
.tiles { display: grid; grid-template-columns: repeat(5, 1fr); gap: 8px }
.tiles + h2 { margin-top: 10px }

.tile {
  position: relative;
  display: block;
  min-width: 0;
  padding: 0;
  overflow: hidden;
  border: 1px solid var(--ink);
  border-radius: 3px;
  background: var(--paper);
  box-shadow: 0 2px 0 var(--ink);
  cursor: pointer;
  touch-action: manipulation;
  transition: translate .1s, opacity .15s;
}

.tile svg { display: block; width: 100%; height: auto }
.tile[aria-disabled="true"] { background: none; box-shadow: none; opacity: .25; cursor: default }
.tile[aria-disabled="false"]:hover { translate: 0 -2px }
.tile.hinted { outline: 3px dashed var(--side); outline-offset: 1px }
.tile[aria-pressed="true"], .tile.tried { outline: 3px solid var(--side); outline-offset: 1px }

.digit { position: absolute; inset: auto 3px 1px auto; color: var(--soft-ink); font-size: .7rem; line-height: 1 }
@media (hover: none) { .digit { display: none } }

/* A tile that fits stays ink on paper, like the picture. The rest take the theme's colors. */
@media (forced-colors: active) {
  .tile { forced-color-adjust: none }
  .tile:is(.hinted, .tried, [aria-pressed="true"], :focus-visible) { outline-color: Highlight; outline-offset: 2px }
  .tile[aria-disabled="true"] { border: 1px dashed GrayText; opacity: 1 }
  .tile[aria-disabled="true"] :is(.digit, :global(g)) { color: GrayText; stroke: GrayText }
}
