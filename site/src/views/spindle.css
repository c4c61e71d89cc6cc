.start { min-height: 2rem; border: 1px solid var(--fixture); background: none; font-size: .8rem }
.start:hover { background: var(--paper) }
.start span { overflow: hidden; text-overflow: ellipsis }

.running {
  display: grid;
  gap: .4rem;
  padding: .6rem .75rem;
  border-radius: 6px;
  background: #23353f;
  color: #f1f3f4;
  font-size: .78rem;
}

.title {
  display: flex;
  align-items: center;
  justify-content: space-between;
  gap: .5rem;
  font-size: .92rem;
}

.title strong { overflow-wrap: anywhere }
progress { width: 100%; background: #0e161b }
progress::-webkit-progress-bar { background: none }
footer { display: flex; justify-content: end; gap: .25rem }
footer button:last-child { background: #f1f3f4; color: #17232b }
