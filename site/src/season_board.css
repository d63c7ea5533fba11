.line {
  display: grid;
  grid-template: "name cells total" / 9.5rem minmax(0, 1fr) 5rem;
  align-items: center;
  gap: .25rem 1rem;
  padding-block: .45rem;
  border-bottom: 1px solid var(--border);
}
a.line { color: inherit; text-decoration: none }
a.line:hover { background: color-mix(in srgb, var(--foreground) 4%, transparent) }

.name { grid-area: name; font-weight: 600; overflow-wrap: anywhere }
.total { grid-area: total; text-align: end; font-variant-numeric: tabular-nums }

.cells { grid-area: cells; display: flex; gap: 2px; height: 1.9rem }
.cells > div { display: flex; flex: 1; flex-direction: column-reverse; min-width: 0; max-width: 3rem }
.cells > .part { overflow: hidden; border-radius: 2px }

.heading { font-size: .75rem; color: var(--muted-foreground); white-space: nowrap }
.heading .cells { height: auto; padding-top: 1.5em }
.heading .cells > div { position: relative; min-height: 1.5em }
.year { position: absolute; bottom: 100%; color: var(--foreground) }
.year.last { right: 0 }
.new-year::before { content: ""; position: absolute; inset: -1.5em auto -.45rem -3px; border-left: 1px solid }

@media (width < 48rem) {
  .line { grid-template: "name total" "cells cells" / minmax(0, 1fr) auto }
  .cells { gap: 1px; height: 1.4rem }
  .heading { font-size: .625rem }
  .long .month.minor { display: none }
}
