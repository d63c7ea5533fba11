@import "stet/look";

@palette { color: #2f6f3e; gray: warm }

/* Leaf green is signed, gold could be, and strawberry red is short. Red is also striped, for those
   who can't tell it from green. */
:root {
  --font-heading: "Iowan Old Style", Charter, Georgia, serif;
  --signed: light-dark(#3f8a4f, #5cab6c);
  --filled: light-dark(#eab02e, #e0a92f);
  --short: light-dark(#dc3d55, #f0647a);
  --short-text: light-dark(#b81f39, #ff93a3);
  --short-tint: light-dark(#fde6e9, #43222a);
}

main > :is(.columns, .chart, .stats), .chart + form { margin-top: 2rem }
.columns { gap: 2rem 3rem }
.columns > .stack { align-content: start }
.trial { min-height: 2rem }
@media (width < 48rem) {
  .stats { grid-template-columns: repeat(auto-fit, minmax(6rem, 1fr)); column-gap: 1rem }
  .stats:has(> :nth-child(4)) { grid-template-columns: 1fr 1fr }
}

.shortage { color: var(--short-text) }
.badge.sample { padding-block: 0; border: 1px dashed; background: none; color: var(--muted-foreground) }
h1 .badge { font-family: var(--font-sans); letter-spacing: normal; vertical-align: middle }

/* The parts of a chart, and their swatches in its legend. */
:is(.part, .swatch).signed { background: var(--signed) }
:is(.part, .swatch).filled { background: var(--filled) }
:is(.part, .swatch).surplus { background: color-mix(in srgb, var(--signed) 30%, transparent) }
:is(.part, .swatch).extra { background: color-mix(in srgb, var(--filled) 30%, transparent) }
:is(.part, .swatch).missed { background: color-mix(in srgb, var(--foreground) 22%, transparent) }
:is(.part, .swatch).short {
  background: repeating-linear-gradient(135deg, var(--short) 0 1.5px, var(--short-tint) 1.5px 6px);
}
.part, .swatch { print-color-adjust: exact }
.swatch { width: .8rem; height: .8rem; border-radius: 2px }
.legend { display: flex; flex-wrap: wrap; gap: .25rem 1.25rem; padding-top: .5rem; font-size: .8125rem }
.legend span { display: flex; align-items: center; gap: .4rem }
.swatch.need { height: 2px; background: var(--foreground) }

.account { flex-wrap: nowrap; color: inherit; text-decoration: none }
.porch { padding: 8vh 1rem 2rem }
.sign-in { width: 100%; max-width: 24rem; margin-inline: auto }
.signed-out { visibility: hidden }
.sign-in-again { width: 26rem; border: 0; background: none; box-shadow: none }
.sign-in-again[open] { display: grid; gap: 1rem }
.sign-in-again > .row { order: -1 }
.sign-in-again::backdrop { background: var(--background) }
fieldset[name=code] { display: contents }

/* A list of growers with their credit. */
.ranking > li { flex-wrap: nowrap; align-items: center }
.ranking input { align-self: center; margin: 0 }
.ranking .place { width: 1rem; color: var(--muted-foreground); font-variant-numeric: tabular-nums }
.ranking .summary { flex: 1; min-width: 0 }
.list a { color: inherit; font-weight: 550; text-decoration: none }
.list a:hover { text-decoration: underline }
a.amend, .list a.amend { font-size: .8125rem; font-weight: 550; color: var(--primary); text-decoration: underline }
.ranking .summary small, .queue .list small { white-space: normal }
.queue small span { white-space: nowrap }
.credit { flex: none; width: 6.5rem; text-align: end }
.credit b { display: block; font-size: 1.25rem; line-height: 1.2; font-variant-numeric: tabular-nums }
.credit small { white-space: nowrap }

.ranking .strip { flex: none; gap: 1px; width: 14rem; height: 2.5rem; border-bottom: 1px solid var(--border) }
@media (width >= 48rem) { .strip { display: flex } }
.strip > div { display: flex; flex: 1; flex-direction: column-reverse }

.shortlist { gap: .75rem }
.shortlist ol { margin: 0; padding-inline-start: 1.25rem }
.shortlist .pick { display: flex; align-items: baseline; justify-content: space-between; gap: .75rem }
.shortlist .pick span { min-width: 0; overflow-wrap: anywhere }
.shortlist .pick b { font-variant-numeric: tabular-nums }
.shortlist li + li { margin-top: .35rem }

/* Forms. */
form.roomy { max-width: none }
form.roomy > :is(h2, hgroup):not(:first-child) { margin-top: 1rem }
form > footer { align-items: center }
.fields input { width: 100% }
.tight { --gap: .35rem }
.fields { display: grid; grid-template-columns: repeat(auto-fill, minmax(min(15rem, 100%), 1fr)); gap: 1rem }

.run-filler {
  display: flex;
  flex-wrap: wrap;
  align-items: start;
  gap: .75rem;
  padding: 1rem;
  border-radius: var(--radius);
  background: var(--muted);
}
.run-filler > div { width: 9rem }
.run-filler > button { margin-top: 1.6rem }
:is(.run-filler, .second-look) button { border: 1px solid var(--input); background: var(--card) }

@media (width < 30rem) {
  .run-filler { display: grid; grid-template-columns: repeat(2, minmax(0, 1fr)); padding: .75rem }
  .run-filler > div, .run-filler select { width: 100%; min-width: 0 }
  form > footer > .warning { flex-basis: 100% }
  .segmented { display: grid; grid-template-columns: 1fr 1fr; width: 100% }
}

.week-fields { display: grid; grid-template-columns: repeat(auto-fill, minmax(6rem, 1fr)); gap: 1rem .75rem }
.week-fields label > span { font-size: .8125rem; font-weight: 400; white-space: nowrap }
.week-fields input { text-align: end }
.week-fields small { text-align: end }
.week-fields button { margin-top: .25rem }

.contact { gap: .6rem }
.contact p { display: flex; align-items: center; gap: .5rem; overflow-wrap: anywhere }
.contact svg { flex: none; color: var(--muted-foreground) }

/* What someone has typed, with its line breaks. */
.written { white-space: pre-line; overflow-wrap: anywhere }

.talk-fields { display: grid; grid-template-columns: repeat(auto-fit, minmax(9rem, 1fr)); gap: 1rem }
.talk-fields > button { align-self: start; margin-top: 1.6rem }
.linked a { color: inherit; text-decoration-color: var(--border) }
.linked a:hover { text-decoration-color: currentColor }

.week-list { display: grid; grid-template-columns: repeat(auto-fill, minmax(6rem, 1fr)); gap: .5rem; margin-block: 0 }
.week-list > div { display: block; padding: .4rem .6rem; border-radius: var(--radius); background: var(--muted) }
.week-list dt { font-size: .75rem; font-weight: 400; white-space: nowrap; color: var(--muted-foreground) }
.week-list dd { margin: 0; font-weight: 600 }

.spare-table { max-width: 36rem }

.second-look {
  padding: 1.25rem;
  border: 1px solid var(--filled);
  border-radius: var(--radius);
  background: color-mix(in srgb, var(--filled) 14%, var(--background));
}

.cover { max-width: 24rem; margin: 0 auto 1.5rem; text-align: center }
.cover .season { display: flex; align-items: end; gap: 4px; height: 4.5rem; margin-bottom: 1.25rem }
.cover .season > div { display: flex; flex: 1; flex-direction: column-reverse; overflow: hidden; border-radius: 3px }
