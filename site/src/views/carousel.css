.carousel { flex: none; width: var(--carousel-size, 2.75rem); height: var(--carousel-size, 2.75rem) }
.plate { fill: var(--floor); stroke: var(--rule) }
.hub { fill: var(--paper); stroke: var(--fixture); stroke-width: 3 }

text { font-family: var(--figures); text-anchor: middle; dominant-baseline: central }
.pocket { fill: var(--muted-foreground) }
.code { fill: var(--foreground); font-weight: 700 }

[data-use=out] circle { fill: var(--paper); stroke: var(--fixture); stroke-dasharray: 2 }
[data-use=idle] circle { fill: var(--rule) }
[data-use=needed] circle { fill: var(--steel) }
[data-use=needed] .code { fill: #fff }
[data-use=loaded] circle { fill: var(--swap) }
[data-use=loaded] .code { fill: var(--on-swap) }
