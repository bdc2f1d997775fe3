.picture { display: block; width: 100%; height: auto }

/* The engraver works from the body down to the feet. */
.picture :global(.shading) { animation: engrave 2.4s ease-in-out }

@keyframes engrave {
  from { clip-path: inset(0 0 100% 0) }
  to { clip-path: inset(0) }
}

@media (prefers-reduced-motion: reduce) { .picture :global(.shading) { animation: none } }
