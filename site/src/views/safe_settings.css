.safe {
  display: grid;
  align-content: start;
  justify-items: start;
  gap: 0.3rem;
  padding: 1.1rem 1.4rem;
  background: color-mix(in oklab, var(--primary) 7%, var(--card));
  overflow-wrap: anywhere;
}
h3 { display: flex; align-items: center; gap: 0.4rem; color: var(--muted-foreground); font-size: 0.85rem; font-weight: 400 }
.count { display: flex; align-items: center; gap: 0.5rem }
.count strong { font-size: 1.3rem; line-height: 1.2 }
ul { margin: 0; padding: 0; list-style: none }
li { margin: 0 }
.muted, .clash { font-size: 0.85rem }
.safe :global(button) { margin-top: 0.3rem }
