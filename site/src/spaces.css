.place { position: absolute }

.space {
  position: absolute;
  width: 100%;
  height: 100%;
  display: grid;
  place-items: center;
  min-width: 0;
  min-height: 0;
  padding: 0;
  border-radius: 0;
  box-shadow: inset 0 0 0 .5px #2a201830;
  color: #7d6f5e;
  font-size: max(9px, 1.5cqi);
  font-weight: 400;
  cursor: default;
  opacity: 1;
  touch-action: manipulation;
}

.space::after { content: ""; position: absolute; inset: .5cqi; border-radius: .5cqi }
.space[aria-disabled="false"] { color: var(--side); cursor: pointer }
.space[aria-disabled="false"]::after { border: max(1.5px, .2cqi) dotted var(--side) }
.space[aria-disabled="false"]:not(.tried):hover::after,
.space[aria-pressed="true"]:not(.tried)::after { background: color-mix(in srgb, var(--side) 12%, transparent) }
.space[aria-pressed="true"]::after { border: max(2px, .35cqi) solid var(--side) }
.space.tried { color: transparent }
.space.tried::after { inset: 0; border-style: solid }
.space.hinted { color: transparent }
.space.hinted::after { inset: 0; border: max(2px, .35cqi) dashed var(--side) }
.space.latest { box-shadow: inset 0 0 0 max(1.5px, .25cqi) #c08a12 }
.space:focus-visible { z-index: 1; outline: 2px solid var(--ink); outline-offset: 0 }

/* The theme's own border and highlight would hide the picture, so the usual marks are made bolder. */
@media (forced-colors: active) {
  .space, .space[aria-pressed="true"] { border: 0; background: none }
  .space:not(.tried, .hinted) { color: var(--ink) }
  .space[aria-disabled="false"]::after { border-width: max(2px, .3cqi) }
  .space[aria-pressed="true"]::after, .space.tried::after { border-width: max(3px, .5cqi) }
  .space.latest { box-shadow: none }
  .space.latest::after { inset: 0; border: max(3px, .6cqi) double var(--ink) }
}
