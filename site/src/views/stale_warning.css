.stale {
  display: flex;
  flex: 1 1 100%;
  align-items: center;
  gap: .4em;
  padding: .3em .6em;
  border-radius: 4px;
  background: color-mix(in srgb, var(--late) 12%, var(--paper));
  color: var(--late);
  font-weight: 600;
}

@media print {
  .stale { display: none }
}
