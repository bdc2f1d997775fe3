fieldset { display: flex; flex-flow: row wrap; gap: 6px; margin: 0; padding: 0; border: 0 }
fieldset:disabled { opacity: .4 }
legend { margin-bottom: 6px; padding: 0; font-style: italic; font-weight: 400 }

label { display: flex; flex: auto; gap: 6px; align-items: center; margin: 0; padding: 8px 10px; border: 1px solid var(--rule); border-radius: var(--radius); cursor: pointer }
label:has(:checked) { border-color: var(--ink); background: var(--page) }
p { color: var(--soft-ink); font-size: .9rem }
