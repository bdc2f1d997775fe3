fieldset { display: flex; flex-flow: row wrap; gap: 6px; margin: 0; padding: 0; border: 0 }
fieldset:disabled { opacity: .4 }
legend { margin-bottom: 6px; padding: 0; font-style: italic; font-weight: 400 }

label { display: flex; flex: auto; gap: 6px; align-items: center; margin: 0; padding: 8px 10px; border: 1px solid var(--rule); border-radius: var(--radius); cursor: pointer }
label:has(:checked) { border-color: var(--ink); background: var(--page) }
p { color: var(--soft-ink); font-size: .9rem }

/* On a short screen each question is beside its choices, so that the warning and Start are in view. */
@media (orientation: landscape) and (max-height: 600px) and (min-width: 640px) {
  .new-game { width: min(42rem, 100vw - 16px); max-width: none }
  form { gap: clamp(4px, 5dvh - 11px, 16px) }
  fieldset { flex-wrap: nowrap; align-items: center }
  legend { float: left; flex: none; width: 7.5rem; margin: 0; font-size: .85rem; line-height: 1.1 }
  label { min-height: clamp(34px, 11dvh, 44px); padding: 0 8px; font-size: .9rem }
  p { font-size: .85rem; line-height: 1.2 }
  footer { margin: 0 }
  button { min-height: clamp(34px, 11dvh, 44px); padding-block: 0 }
}
