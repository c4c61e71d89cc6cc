.chart :global(tr) { --row-background: var(--paper) }
.chart :global(td) { position: relative; height: 1.75rem; padding-block: 0; border: 0 }
.chart :global(th) { background: var(--paper) }
.chart :global(th:not(:first-child)) { text-align: center }

.chart :global(:is(td, th):first-child) {
  position: sticky;
  left: 0;
  z-index: 1;
  width: 1%;
  background: var(--paper);
}

.chart :global(td:nth-child(even)) { background: var(--floor) }
.chart .stop { position: absolute; inset: 0 }

.key {
  display: flex;
  align-items: center;
  gap: .3rem;
  margin-inline-end: .5rem;
  color: var(--muted-foreground);
  font-size: .8rem;
}

.key .stop { position: relative; width: 1.75rem; height: 1.25rem }

/* The line is drawn for as long as the tool is in the machine, and the dot sits on it. */
.stop { display: grid; place-items: center }

.stop::before {
  content: "";
  position: absolute;
  inset: calc(50% - 2px) 0;
  background: color-mix(in srgb, var(--steel) 45%, var(--paper));
}

.stop::after {
  position: relative;
  width: 1.15rem;
  height: 1.15rem;
  border-radius: 50%;
  font: 700 .9rem/1.15rem var(--figures);
  text-align: center;
}

[data-stop=out]::before {
  inset-block: 50% auto;
  border-top: 1px dotted var(--rule);
  background: none;
}

[data-stop=loaded]::before { left: 50% }
[data-stop=removed]::before { right: 50% }
[data-stop=needed]::after { content: ""; background: var(--steel); scale: .85 }
[data-stop=loaded]::after { content: "+"; background: var(--swap); color: var(--on-swap) }

[data-stop=removed]::after {
  content: "×";
  background: var(--paper);
  box-shadow: inset 0 0 0 1.5px;
  color: var(--late);
}
