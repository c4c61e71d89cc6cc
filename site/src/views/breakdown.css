.breakdown { display: grid; gap: .6rem; margin: 0 }
figcaption { color: var(--foreground); font-size: 1.05rem }
figcaption strong { font-size: 1.5rem }
.shares { display: flex; gap: 2px; height: 1.75rem; overflow: hidden; border-radius: 6px }
.shares span { transition: flex-grow .2s }
ul { display: flex; flex-wrap: wrap; gap: .5rem 1.75rem; margin: 0; padding: 0; list-style: none }

li {
  padding-inline-start: .5rem;
  border-inline-start: 4px solid;
  color: var(--muted-foreground);
  font-size: .8rem;
  line-height: 1.3;
}

li strong { display: block; color: var(--foreground); font-size: .95rem }
