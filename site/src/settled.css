.settled {
  display: flex;
  gap: 8px;
  align-items: center;
  justify-content: space-between;
  padding: 4px 4px 4px 10px;
  border: 1px solid var(--ink);
  border-radius: var(--radius);
  background: var(--paper);
  font-size: .85rem;
  line-height: 1.15;
}

p { margin-block: 3px }
button { flex: none; padding-inline: 8px; font-size: inherit }
