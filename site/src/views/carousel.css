.carousel {
  flex: none;
  width: var(--carousel-size, 2.75rem);
  height: var(--carousel-size, 2.75rem);
}

.plate { fill: var(--bench) }
.hub { fill: var(--paper); stroke: var(--fixture); stroke-width: 3 }

.carousel:not(:has(text)) .plate { fill: #2c3e49 }
.carousel:not(:has(text)) [data-use=needed] circle { fill: #8fd3df }

text { font-family: var(--figures); text-anchor: middle; dominant-baseline: central }
.pocket { fill: var(--muted-foreground) }
.code { fill: var(--foreground); font-weight: 700 }

[data-use=out] circle { fill: none; stroke: var(--fixture); stroke-dasharray: 2 }
[data-use=idle] circle { fill: light-dark(#fff, #36434c) }
[data-use=needed] circle { fill: var(--steel) }
[data-use=needed] .code { fill: #fff }
[data-use=loaded] circle { fill: var(--swap) }
[data-use=loaded] .code { fill: var(--on-swap) }
