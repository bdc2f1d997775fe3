.ending { display: grid; gap: 6px; padding-top: 12px; border-top: 3px double var(--rule) }
h2 { font-size: 1.3rem; font-style: italic; font-weight: 400 }
.answer { margin-bottom: 6px; line-height: 1.35 }
button { flex: auto; padding-inline: 6px; white-space: nowrap }
