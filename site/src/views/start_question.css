h2 { outline: none; font-size: 1.05rem; overflow-wrap: anywhere }
ol { margin-block: .75rem; padding: 0; list-style: none }

li {
  display: grid;
  grid-template-columns: 5.5rem minmax(0, 1fr);
  margin: 0;
  padding: .3rem 0;
  border-bottom: 1px solid var(--rule);
  overflow-wrap: anywhere;
}
