/* It hangs from the top, so that the places stay under the pointer when an offer comes or goes. */
.pricing { width: min(64rem, 100vw - 1rem); max-width: none; margin-top: 1rem }
hgroup { margin-bottom: .75rem }
.place { display: flex; align-items: center; gap: .5rem }

.places :global(tr:has(:checked)) {
  --row-background: color-mix(in srgb, var(--steel) 12%, var(--background));
}

footer { display: flex; justify-content: end; gap: .5rem }
