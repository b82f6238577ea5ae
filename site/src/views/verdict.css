.verdict {
  --tone: var(--success-mark);
  padding: 0;
  gap: 0;
  overflow: hidden;
}
.verdict[data-standing="short"] { --tone: var(--warning-mark) }
.verdict[data-standing="missed"] { --tone: var(--destructive-fill) }

.answer {
  display: flex;
  flex-wrap: wrap;
  align-items: center;
  gap: 0.4rem 1rem;
  padding: 1.1rem 1.4rem;
  background: color-mix(in oklab, var(--tone) 11%, var(--card));
}
.answer h2 { font-size: clamp(1.5rem, 3vw, 2rem); line-height: 1.15; letter-spacing: -0.02em }
.answer p, .answer ul { flex-basis: 100%; margin: 0; overflow-wrap: anywhere }
.answer button { margin-top: 0.5rem }
.answer code {
  padding: 0.2rem 0.6rem;
  border: 1px solid color-mix(in oklab, var(--tone) 45%, transparent);
  background: var(--card);
  font-size: 0.95rem;
  user-select: all;
}

.findings {
  display: grid;
  grid-template-columns: repeat(auto-fit, minmax(13rem, 1fr));
  gap: 1rem 1.75rem;
  margin: 0;
  padding: 1rem 1.4rem 1.15rem;
}
.findings dt {
  display: flex;
  align-items: center;
  gap: 0.4rem;
  color: var(--muted-foreground);
  font-size: 0.85rem;
  font-weight: 400;
}
.findings dd { margin: 0; font-size: 0.85rem; overflow-wrap: anywhere }
.findings strong { font-size: 1.2rem; line-height: 1.6 }
