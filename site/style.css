@import "stet/look";

@palette { color: #2f6f3e; gray: warm }

/* Leaf green is signed, gold could be, and strawberry red is short. Red is also striped, for those
   who can't tell it from green. */
:root {
  --font-heading: "Iowan Old Style", Charter, Georgia, serif;
  --signed: light-dark(#3f8a4f, #5cab6c);
  --filled: light-dark(#eab02e, #e0a92f);
  --short: light-dark(#dc3d55, #f0647a);
  --short-text: light-dark(#b81f39, #ff93a3);
  --short-tint: light-dark(#fde6e9, #43222a);
}

.shortage { color: var(--short-text) }

/* The parts of a chart, and their swatches in its legend. */
:is(.part, .swatch).signed { background: var(--signed) }
:is(.part, .swatch).filled { background: var(--filled) }
:is(.part, .swatch).surplus { background: color-mix(in srgb, var(--signed) 30%, transparent) }
:is(.part, .swatch).extra { background: color-mix(in srgb, var(--filled) 30%, transparent) }
:is(.part, .swatch).missed { background: color-mix(in srgb, var(--foreground) 22%, transparent) }
:is(.part, .swatch).short {
  background: repeating-linear-gradient(135deg, var(--short) 0 1.5px, var(--short-tint) 1.5px 6px);
}
.part, .swatch { print-color-adjust: exact }
.swatch { width: .8rem; height: .8rem; border-radius: 2px }
.swatch.need { height: 2px; background: var(--foreground) }

.account { flex-wrap: nowrap; color: inherit; text-decoration: none }
.porch { padding-top: 10vh }
.sign-in { width: 100%; max-width: 24rem; margin-inline: auto }
.signed-out { visibility: hidden }
.sign-in-again { width: 26rem; border: 0; background: none; box-shadow: none }
.sign-in-again[open] { display: grid; gap: 1rem }
.sign-in-again > .row { order: -1 }
.sign-in-again::backdrop { background: var(--background) }
fieldset[name=code] { display: contents }
