.stages { display: flex; flex-direction: column; gap: 0.7rem; outline: none }
.stages > header p { font-size: 0.85rem }

.stage { display: grid; grid-template-columns: minmax(0, 1fr); gap: 0.4rem; padding-top: 0.6rem; border-top: 1px solid var(--border) }
.figures label, .waits > span { font-size: 0.8rem }

.title { display: flex; align-items: center; gap: 0.25rem }
.title input { flex: 1; min-width: 0; padding-inline: 0.35rem; font-weight: 650 }
.title input:not(:hover, :focus) {
  border-color: transparent;
  background: none;
  box-shadow: none;
  text-decoration: underline dotted var(--input);
  text-underline-offset: 0.2em;
}
.title button { color: var(--muted-foreground) }

.figures { display: grid; grid-template-columns: minmax(0, 1fr) minmax(0, 1.2fr) repeat(2, minmax(0, 1fr)); gap: 0.5rem }
.figures label { gap: 0.1rem; color: var(--muted-foreground); font-weight: 400; white-space: nowrap }
.figures :global(input) { width: 100%; min-width: 0; color: var(--foreground); font-size: var(--font-size) }

.waits { display: grid; grid-template-columns: auto minmax(0, 1fr); align-items: center; gap: 0.6rem }
.waits > span { color: var(--muted-foreground) }
.waits :global(.multi-select input) { flex-basis: 2rem; min-width: 2rem }

footer { display: grid }
.more { display: none }

/* The hint sticks to the bottom of what's in sight. Its own place is behind the last button, so it
   goes when the list fits, or has been scrolled to its end. */
@media screen and (width >= 62rem) {
  .more {
    position: sticky;
    bottom: 0;
    display: flex;
    align-items: center;
    justify-content: center;
    gap: 0.4rem;
    height: 2rem;
    margin: 0 -1.1rem -2.7rem;
    border-block: 1px solid var(--border);
    background: color-mix(in oklab, var(--primary) 14%, var(--card));
    color: var(--primary-text);
    font-size: 0.85rem;
    font-weight: 600;
    pointer-events: none;
  }
  footer { position: relative; min-height: 2rem; margin-inline: -1.1rem; padding-inline: 1.1rem; background: var(--card) }
}
