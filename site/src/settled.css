/* It may come at any moment, so it lies over the sky, where it moves nothing and covers no space. */
.settled {
  position: absolute;
  inset: 4px 4px auto;
  display: flex;
  gap: 10px;
  align-items: center;
  width: fit-content;
  margin-inline: auto;
  padding: 3px 3px 3px 10px;
  border: 1px solid var(--ink);
  border-radius: var(--radius);
  background: var(--paper);
  font-size: clamp(.8rem, 2.2cqi, 1.05rem);
  line-height: 1.2;
}

button { flex: none; padding-inline: .7em; font-size: inherit }
