.overview {
  display: flex;
  flex-wrap: wrap;
  gap: 1rem 2rem;
  margin-bottom: .75rem;
  padding: .8rem 1rem;
  border-radius: 10px;
  background: var(--paper);
  box-shadow: 0 1px 2px #0002;
}

.totals {
  display: grid;
  grid-template-columns: auto auto;
  align-content: center;
  gap: .5rem 1.5rem;
  margin: 0;
}

.totals div { display: block }
dt { color: var(--muted-foreground); font-size: .75rem }
dd { margin: 0; font-size: 1.5rem; font-weight: 700; line-height: 1.2 }
dd.is-late { color: var(--late) }

.timeline {
  display: grid;
  flex: 1 1 32rem;
  grid-template-columns: max-content 1fr;
  align-content: center;
  align-items: center;
  gap: .25rem .75rem;
  overflow-x: auto;
  font-size: .75rem;
}

.timeline strong {
  max-width: 12rem;
  overflow: hidden;
  font-size: .8rem;
  text-overflow: ellipsis;
  white-space: nowrap;
}

.days { display: flex; color: var(--muted-foreground) }
.days span, .day { flex: none; border-left: 1px solid var(--rule) }
.days span { padding-left: .4rem }
.days small { display: block; color: var(--primary-text); font-size: .68rem; font-weight: 600 }

/* Padding would keep a very short day from being as narrow as its hours. */
.days .short { overflow: hidden; padding-left: 0; text-indent: .4rem; white-space: nowrap }
.special { background: color-mix(in srgb, var(--steel) 14%, var(--paper)) }

.track { position: relative; display: flex; height: 1.75rem; background: var(--floor) }

.past {
  position: absolute;
  inset: 0 auto 0 0;
  background: repeating-linear-gradient(135deg, var(--rule) 0 1px, transparent 0 6px);
}

.swapping { --fill: var(--swap) }
.fixturing { --fill: var(--fixture) }
.cutting { --fill: #17697a }
.is-rush .cutting { --fill: #7a35c2 }
.is-late .cutting { --fill: #be2a22 }

.bar { position: absolute; inset-block: 2px; display: flex; clip-path: inset(0 2px 0 0 round 4px) }
.bar span { background: var(--fill) }

.bar .cutting {
  flex: 1;
  overflow: hidden;
  color: #fff;
  line-height: 1.5rem;
  text-indent: .4rem;
  text-overflow: ellipsis;
  white-space: nowrap;
}

.key { display: flex; gap: .5rem; color: var(--muted-foreground); font-size: .7rem }

.key span::before {
  content: "";
  display: inline-block;
  width: .55rem;
  height: .55rem;
  margin-right: .2rem;
  border-radius: 2px;
  background: var(--fill);
}
