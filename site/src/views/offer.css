.offer {
  display: flex;
  flex-wrap: wrap;
  align-items: end;
  justify-content: end;
  gap: .5rem;
  padding: .75rem 1rem;
  border: 1px solid var(--rule);
  border-radius: 6px;
  overflow-wrap: anywhere;
}

.offer > div { display: grid; flex: 1 1 16rem; gap: .2rem }
h3 { font-size: 1rem }
.evenings { max-height: 9rem; margin: 0; padding: 0; overflow-y: auto; list-style: none }
.evenings li { margin: 0 }
