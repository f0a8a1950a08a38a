.timeline { container-type: inline-size }
.lane { display: grid; grid-template-columns: 22rem 1fr 4.5rem; align-items: center; column-gap: 1.5rem }
.lane + .lane { border-top: 1px solid var(--border) }
.lane { --ink: var(--primary-text) }
.lane.uncounted { --ink: var(--input) }
.sitting { display: grid; gap: 0.15rem; padding-block: 0.6rem }
.sitting .row { --gap: 0.15rem 0.5rem }
.action { justify-self: end }

.track { position: relative; align-self: stretch; min-height: 1.75rem }
.track > * { position: absolute; top: 50%; translate: 0 -50% }
.track small { translate: -50% -50%; color: var(--muted-foreground) }
.track :is(.exam, .results) { translate: -50% -50% }

i { display: inline-block }
.rail { height: 2px; background: var(--ink) }
.window { min-width: 4px; height: 10px; border-radius: 3px; background: color-mix(in oklab, var(--ink) 45%, var(--card)) }
.exam { width: 13px; height: 13px; border: 3px solid var(--ink); border-radius: 50%; background: var(--card) }
.results { width: 10px; height: 10px; background: var(--ink); rotate: 45deg }
.beyond {
  right: 0; height: calc(100% + 1px); border-left: 2px solid var(--seal);
  background: color-mix(in oklab, var(--seal) 8%, transparent);
}

.legend { display: flex; flex-wrap: wrap; gap: 0 0.9rem; color: var(--muted-foreground); font-size: 0.8rem }
.legend span { display: inline-flex; align-items: center; gap: 0.35rem }
.legend .window { width: 1rem }
.legend .deadline { width: 2px; height: 1rem; background: var(--seal) }

/* On a phone, each drawing goes under its sitting. */
@container (width < 44rem) {
  .lane { grid-template-columns: 1fr auto; column-gap: 0.5rem }
  .legend { grid-column: 1 / -1 }
  .track { grid-area: 2 / 1 / auto / -1; margin-inline: 0.4rem }
  .lane:not(.scale) .track { margin-bottom: 0.5rem }
}
