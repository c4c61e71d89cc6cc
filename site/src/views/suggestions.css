.suggestions {
  padding: .4rem .6rem;
  border: 1px solid color-mix(in srgb, var(--good) 35%, var(--paper));
  border-radius: 6px;
  background: color-mix(in srgb, var(--good) 9%, var(--paper));
  font-size: .78rem;
}

.suggestion { display: grid; grid-template-columns: 1fr auto; align-items: center; gap: .15rem .5rem }

.suggestion strong {
  display: flex;
  align-items: center;
  gap: .3rem;
  color: var(--good);
  font-size: .85rem;
}

.suggestion p { grid-column: 1 / -1; overflow-wrap: anywhere }
.suggestion button { background: var(--good); color: var(--paper); font-weight: 600 }

details { padding: 0; border: 0 }

summary {
  min-height: 1.5rem;
  padding: .15rem 0 0;
  color: var(--muted-foreground);
  font-weight: 500;
}

details .suggestion { margin-top: .4rem; padding-top: .4rem; border-top: 1px solid var(--rule) }
