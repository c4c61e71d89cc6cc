.preview {
  position: fixed;
  inset: auto 0 1.25rem;
  z-index: 50;
  display: flex;
  flex-wrap: wrap;
  justify-content: center;
  gap: .25rem 1.5rem;
  width: fit-content;
  max-width: calc(100vw - 2rem);
  margin-inline: auto;
  padding: .75rem 1.25rem;
  border-radius: 10px;
  background: #17232b;
  box-shadow: 0 6px 24px #0007;
  color: #f1f3f4;
  pointer-events: none;
}

.costly { color: var(--swap) }
.better { color: var(--good) }
.worse { color: var(--late) }
