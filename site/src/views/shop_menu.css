.notice {
  display: flex;
  flex-wrap: wrap;
  align-items: center;
  gap: 0 .75rem;
  margin-block: -.5rem .5rem;
  font-size: .85rem;
}

.notice p { flex: 1 1 20rem }
