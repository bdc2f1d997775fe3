.ending { display: grid; gap: 6px; padding-top: 12px; border-top: 3px double var(--rule) }
h2 { font-size: 1.3rem; font-style: italic; font-weight: 400 }
.answer { margin-bottom: 6px; line-height: 1.35 }
button { flex: auto; padding-inline: 6px; white-space: nowrap }

/* Unless the screen is large, there's no room for a second row of buttons. */
@media (orientation: landscape) and (max-height: 740px), (orientation: landscape) and (width < 860px) {
  .ending { padding-top: 8px }
  .row { flex-wrap: nowrap; gap: 6px }
  button { padding-inline: 4px; font-size: .9rem; line-height: 1.1; white-space: normal }
}

@media (orientation: landscape) and (max-height: 380px) {
  .ending { gap: 2px; padding-top: 3px }
  h2 { font-size: 1.05rem; line-height: 1.15 }
  .answer { margin-bottom: 3px; font-size: .85rem; line-height: 1.15 }
}
