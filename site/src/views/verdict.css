.verdict {
  --tone: var(--success-mark);
  display: flex;
  flex-wrap: wrap;
  padding: 0;
  gap: 0;
  overflow: hidden;
}
.verdict[data-standing="short"] { --tone: var(--warning-mark) }
.verdict[data-standing="missed"] { --tone: var(--destructive-fill) }

/* The safe settings are beside the answer, or beneath it where there's no room. */
.verdict > :global(*) { flex: 1 1 20rem; min-width: 0 }

.answer {
  display: grid;
  align-content: start;
  justify-items: start;
  gap: 0.3rem;
  padding: 1.1rem 1.4rem;
  background: color-mix(in oklab, var(--tone) 11%, var(--card));
}
.answer h2 { font-size: clamp(1.5rem, 3vw, 2rem); line-height: 1.15; letter-spacing: -0.02em }
.answer p, .answer ul { margin: 0; overflow-wrap: anywhere }
.answer :global(button) { margin-top: 0.5rem }
.how-to-run { color: var(--muted-foreground); font-size: 0.85rem }
.how-to-run code { background: var(--card); color: var(--foreground); white-space: nowrap }

.verdict > .findings {
  flex-basis: 100%;
  display: grid;
  grid-template-columns: repeat(auto-fit, minmax(13rem, 1fr));
  gap: 1rem 1.75rem;
  margin: 0;
  padding: 1rem 1.4rem 1.15rem;
}
.findings dt {
  display: flex;
  align-items: center;
  gap: 0.4rem;
  color: var(--muted-foreground);
  font-size: 0.85rem;
  font-weight: 400;
}
.findings dd { margin: 0; font-size: 0.85rem; overflow-wrap: anywhere }
.findings strong { font-size: 1.2rem; line-height: 1.6 }
.proviso { display: block; margin-block: 0.35rem -0.2rem; font-weight: 600 }
