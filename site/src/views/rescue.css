.rescue {
  display: flex;
  align-items: center;
  justify-content: space-between;
  min-height: 1.75rem;
  padding: .25rem .5rem;
  border-radius: 4px;
  background: color-mix(in srgb, var(--late) 10%, var(--paper));
  color: var(--late);
  font-size: inherit;
  font-weight: 600;
}

.rescue:hover { background: color-mix(in srgb, var(--late) 18%, var(--paper)) }

h2 { outline: none }
.standing { margin-block: .25rem .75rem }

.way {
  display: grid;
  gap: .25rem;
  margin-block: .75rem;
  padding: .75rem 1rem;
  border: 1px solid var(--rule);
  border-radius: 6px;
  overflow-wrap: anywhere;
}

.way h3 { font-size: 1rem }
.way :global(button) { justify-self: end }
