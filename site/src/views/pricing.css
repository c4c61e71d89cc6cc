.pricing { width: min(64rem, 100vw - 1rem); max-width: none }
hgroup { margin-bottom: .75rem }
.place { display: flex; align-items: center; gap: .5rem }

.places :global(tr:has(:checked)) {
  --row-background: color-mix(in srgb, var(--steel) 12%, var(--background));
}

footer { display: flex; justify-content: end; gap: .5rem }
