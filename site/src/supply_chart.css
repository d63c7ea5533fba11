.chart { margin-inline: 0; --labels: 2.6rem }

.plot {
  position: relative;
  display: flex;
  height: 15rem;
  margin: 1.5rem 0 var(--labels) 2.5rem;
}

.tick { position: absolute; inset-inline: 0; border-top: 1px solid var(--border) }
.tick span { position: absolute; right: calc(100% + .5rem); translate: 0 -55% }
.tick span, .week-number, .month { font-size: .75rem; color: var(--muted-foreground) }

.week { position: relative; flex: 1; min-width: 0; max-width: 6rem }
.week:hover { background: color-mix(in srgb, var(--foreground) 5%, transparent) }
.bar { display: flex; flex-direction: column-reverse; height: 100%; padding-inline: 9% }
.part { flex: none; transition: height .2s }
.over .bar { opacity: .4 }

.need-line { position: absolute; inset-inline: 0; border-top: 2px solid var(--foreground) }
.need-line b {
  position: absolute;
  inset: auto 0 .25rem;
  font-size: .75rem;
  text-align: center;
  color: var(--short-text);
}

.week-number { position: absolute; top: calc(100% + .25rem); left: 50%; translate: -50%; text-align: center }
.month { position: absolute; top: calc(100% + 1.4rem); left: 15%; font-weight: 600 }
.current .week-number {
  min-width: max(100%, 1.1rem);
  border-radius: 1rem;
  background: var(--foreground);
  color: var(--background);
}

/* Numbers that would run into each other are turned on their side. */
.crowded .plot { margin-top: 2.75rem }
.crowded .need-line b { inset: auto auto .25rem 50%; translate: -50%; writing-mode: vertical-rl; rotate: 180deg }

/* A phone has no room for them at all, and only for some of the weeks' numbers. The tooltips remain. */
@media (width < 52rem) {
  .need-line b, .week-number.minor { display: none }
  .plot { height: 11rem }
}
