.job {
  display: grid;
  flex: 1;
  grid-template-columns: minmax(0, 1fr);
  gap: .25rem;
  min-width: 0;
  font-size: .78rem;
}

header { display: flex; align-items: center; gap: .3rem }
h3 { flex: 1; font-size: .92rem; overflow-wrap: anywhere }
.rank { color: var(--muted-foreground); font: 700 .8rem var(--figures) }

.facts { display: flex; justify-content: space-between; gap: .5rem; white-space: nowrap }
.customer { overflow: hidden; text-overflow: ellipsis }
.is-late .finish, .is-late .due { color: var(--late) }

.tools { display: flex; flex-wrap: wrap; gap: 2px; margin-block: .1rem }

.tool {
  padding: 0 3px;
  border-radius: 3px;
  background: var(--bench);
  font: 600 .68rem/1.6 var(--figures);
}

.tool.to-load { background: var(--swap); color: var(--on-swap) }

.price {
  --tone: var(--primary-text);
  display: flex;
  align-items: center;
  justify-content: space-between;
  min-height: 1.75rem;
  padding: .25rem .5rem;
  border-radius: 4px;
  background: color-mix(in srgb, var(--tone) 10%, var(--paper));
  color: var(--tone);
  font-size: inherit;
  font-weight: 600;
  text-align: start;
  white-space: normal;
}

.price:hover { background: color-mix(in srgb, var(--tone) 18%, var(--paper)) }
.is-rush .price { --tone: var(--rush) }
