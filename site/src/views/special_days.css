.special-days { margin-block: .75rem 1rem }
.closed { padding-bottom: .5rem }
