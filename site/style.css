@import "stet/look";

@palette { color: #1f6f8b; gray: cool }

:root {
  --radius: 8px;
  --page: light-dark(#f1f4f6, #111417);
}

body { background: var(--page) }
h1, h2, h3, p { margin: 0 }

.page { max-width: 96rem; margin-inline: auto; padding: 0 clamp(0.6rem, 2vw, 1.5rem) 2rem }

.masthead { display: flex; flex-wrap: wrap; align-items: center; gap: 0.6rem 0.8rem; padding-block: 1rem }
.masthead hgroup { flex: 1 1 15rem }
.masthead h1 { font-size: 1.3rem; line-height: 1.2; letter-spacing: -0.01em }
.masthead p { margin: 0; color: var(--muted-foreground); font-size: 0.9rem }
.masthead .logo {
  box-sizing: border-box;
  width: 2.6rem;
  height: 2.6rem;
  padding: 0.5rem;
  border-radius: 10px;
  background: var(--primary);
  color: var(--primary-foreground);
}

.panel {
  display: grid;
  grid-template-columns: minmax(0, 1fr);
  gap: 0.9rem;
  padding: 1.1rem 1.4rem;
  border: 1px solid var(--border);
  border-radius: 12px;
  background: var(--card);
}

.results { display: grid; grid-template-columns: minmax(0, 1fr); align-content: start; gap: 1rem }

/* The old results fade only if the new ones take long enough to notice. */
.results[aria-busy="true"] > .panel { opacity: 0.45; transition: opacity 0.2s 0.25s }
.working {
  position: fixed;
  z-index: 5;
  inset: auto 50% 1.5rem auto;
  translate: 50%;
  padding: 0.6rem 1rem;
  border: 1px solid var(--border);
  border-radius: var(--radius);
  background: var(--popover);
  box-shadow: 0 4px 16px #0002;
  animation: appear 0.2s 0.25s backwards;
}
@keyframes appear { from { opacity: 0 } }
