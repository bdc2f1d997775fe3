.scoreboard { display: grid; grid-template-columns: 1fr 1fr; gap: 8px }

.player {
  display: grid;
  grid-template: "name points" auto "goal goal" 1fr "tally joins" auto / 1fr auto;
  gap: 5px 6px;
  padding: 6px 10px 8px;
  border: 1px solid var(--rule);
  border-top: 4px solid var(--rule);
  line-height: 1.2;
  transition: background .2s, border-color .2s;
}

.player[aria-current="true"] { border-color: var(--side); background: var(--paper) }
h2 { grid-area: name; align-self: center; color: var(--side); font-size: 1.05rem; line-height: 1.1 }
h2 small { display: block; color: var(--ink); font-size: .8rem; font-weight: 400 }
.points { grid-area: points; justify-self: end; color: var(--side); font-size: 2rem; font-variant-numeric: lining-nums; line-height: 1 }
.goal { grid-area: goal; color: var(--soft-ink); font-size: .8rem; font-style: italic }
.tally { grid-area: tally; font-size: .85rem }
.joins { grid-area: joins; font-size: .85rem }

.medals { margin: 0; padding: 0; list-style: none }

/* It hangs from just below the toenails, however large it is beside the picture. */
.medal {
  position: absolute;
  top: 95.5%;
  display: grid;
  place-items: center;
  width: max(15px, 3.2cqi);
  aspect-ratio: 1;
  margin: 0;
  border-radius: 50%;
  background: var(--side);
  box-shadow: 0 0 0 .3cqi var(--paper);
  color: var(--paper);
  font-size: max(11px, 2.1cqi);
  font-variant-numeric: lining-nums;
  font-weight: 700;
  line-height: 1;
  translate: -50% 0;
  transform-origin: top;
  animation: strike .35s ease-out;
}

.medal.promised { background: var(--paper); box-shadow: 0 0 0 .3cqi var(--side); color: var(--side) }

@keyframes strike { from { scale: 2; opacity: 0 } }
@media (prefers-reduced-motion: reduce) { .medal { animation: none } }

@media (forced-colors: active) {
  .player[aria-current="true"] { border-color: Highlight; outline: 3px solid Highlight }
}
