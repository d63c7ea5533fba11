.timeline { margin: 0; padding: 0; list-style: none }
li { position: relative; margin: 0 0 0 .3rem; padding: 0 0 1rem 1.25rem; border-left: 1px solid var(--border) }
li:last-child { padding-bottom: 0; border-color: transparent }

li::before {
  content: "";
  position: absolute;
  top: .4rem;
  left: -.3rem;
  width: .55rem;
  height: .55rem;
  border-radius: 50%;
  background: var(--input);
}
li.change::before { background: var(--signed) }

p { margin: 0; max-width: none }
.role, p :global(time) { font-size: .8125rem; white-space: nowrap; color: var(--muted-foreground) }

blockquote {
  margin: .4rem 0 0;
  padding: .5rem .75rem;
  border: 0;
  border-radius: var(--radius);
  color: inherit;
  background: var(--muted);
}
