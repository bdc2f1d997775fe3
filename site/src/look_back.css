.look-back { display: grid; grid-template-columns: repeat(4, 1fr); gap: 6px }
button { min-width: 0; padding-inline: 4px; white-space: nowrap; touch-action: manipulation }
.long { grid-column: span 2 }
