.board {
  display: grid;
  grid-auto-flow: column;
  grid-auto-columns: minmax(18rem, 26rem);
  gap: .75rem;
  overflow-x: auto;
}

/* With many machines the board scrolls sideways, and its scroll bar has to stay within reach. */
@media screen {
  .board:has(> :nth-child(5)) { grid-auto-rows: max-content; max-height: calc(100dvh - 5rem) }
}

.lane {
  position: relative;
  display: flex;
  flex-direction: column;
  gap: .5rem;
  padding: .6rem;
  border-radius: 10px;
  background: var(--bench);
}

.lane.waiting { background: none; outline: 2px dashed var(--rule); outline-offset: -2px }

.lane > header {
  display: flex;
  align-items: center;
  gap: .6rem;
  min-height: 2.75rem;
  padding-inline: .25rem;
}

hgroup { flex: 1; min-width: 0 }
h2 { font-size: 1rem; overflow-wrap: anywhere }
hgroup p { margin: 0; font-size: .8rem }

.queue { flex: 1; min-height: 7rem; align-content: start }

/* The hint lies over the empty list, which has to stay open to a drop. */
.hint {
  position: absolute;
  inset: 50% 0 auto;
  color: var(--muted-foreground);
  font-size: .85rem;
  text-align: center;
  pointer-events: none;
}
