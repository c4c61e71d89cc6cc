.tool-name { display: inline-flex; align-items: center; gap: .5rem }
b { display: inline-block; min-width: 3.4ch; font-family: var(--figures) }
