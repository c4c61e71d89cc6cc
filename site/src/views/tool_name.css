.tool-name b { display: inline-block; min-width: 3.4ch; font-family: var(--figures) }
