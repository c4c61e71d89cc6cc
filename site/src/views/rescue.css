.rescue {
  display: flex;
  align-items: center;
  justify-content: space-between;
  min-height: 1.75rem;
  padding: .25rem .5rem;
  border-radius: 4px;
  background: color-mix(in srgb, var(--late) 10%, var(--paper));
  color: var(--late);
  font-size: inherit;
  font-weight: 600;
}

.rescue:hover { background: color-mix(in srgb, var(--late) 18%, var(--paper)) }

h2 { outline: none }
.standing { margin-block: .25rem .75rem }
.offers { display: grid; gap: .75rem }
