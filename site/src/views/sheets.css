.setup-sheet {
  --carousel-size: 12rem;
  display: flex;
  flex-wrap: wrap;
  align-items: start;
  justify-content: center;
  gap: .75rem 2.5rem;
  margin-bottom: .75rem;
  break-inside: avoid;
}

.setup-sheet > header {
  display: flex;
  flex: 1 1 100%;
  flex-wrap: wrap;
  justify-content: space-between;
  gap: .5rem 2rem;
  padding-bottom: .6rem;
  border-bottom: 2px solid var(--foreground);
}

h2 { font-size: 1.2rem; overflow-wrap: anywhere }
dl { display: flex; flex-wrap: wrap; align-items: end; gap: .25rem 1.5rem; margin: 0 }
dl div { display: block }
dt { color: var(--muted-foreground); font-size: .75rem }
dd { margin: 0; font-weight: 600 }

.steps { flex: 1 1 24rem }
ol { margin: 0; padding: 0; list-style: none }

li {
  display: grid;
  grid-template-columns: 6.5rem 3fr 2fr;
  align-items: center;
  gap: .25rem 1rem;
  margin: 0;
  padding: .4rem 0;
  border-bottom: 1px solid var(--rule);
  break-inside: avoid;
}

small { display: block; color: var(--muted-foreground); font-size: .75rem }
.remove b { color: var(--late) }
.load b { color: light-dark(#8a5a00, var(--swap)) }
.kept { margin-top: .6rem }
.no-swaps { color: var(--good); font-weight: 600 }

@media screen and (max-width: 40rem) {
  li { grid-template-columns: 1fr }
}

@media print {
  .setup-sheet {
    --carousel-size: 9rem;
    column-gap: 1rem;
    margin-bottom: 2rem;
    padding: 0;
    box-shadow: none;
  }

  /* This is a box to tick with a pencil. */
  .pocket::before {
    content: "";
    display: inline-block;
    width: .9rem;
    height: .9rem;
    margin-right: .5rem;
    border: 1.5px solid;
    vertical-align: -.1rem;
  }
}
