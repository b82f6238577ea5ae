@import "stet/look";

@palette { color: #1f6f8b; gray: cool }

:root {
  --radius: 8px;
  --page: light-dark(#f1f4f6, #111417);
}

html, body { background: var(--page) }
h1, h2, h3, p { margin: 0 }

.page { max-width: 96rem; margin-inline: auto; padding: 0 clamp(0.6rem, 2vw, 1.5rem) 2rem }

.masthead { display: flex; flex-wrap: wrap; align-items: center; gap: 0.6rem 0.8rem; padding-block: 1rem }
.masthead hgroup { flex: 1 1 15rem }
.masthead h1 { font-size: 1.3rem; line-height: 1.2; letter-spacing: -0.01em }
.masthead p { margin: 0; color: var(--muted-foreground); font-size: 0.9rem }
.masthead .logo {
  box-sizing: border-box;
  width: 2.6rem;
  height: 2.6rem;
  padding: 0.5rem;
  border-radius: 10px;
  background: var(--primary);
  color: var(--primary-foreground);
}

.panel {
  display: grid;
  grid-template-columns: minmax(0, 1fr);
  gap: 0.9rem;
  padding: 1.1rem 1.4rem;
  border: 1px solid var(--border);
  border-radius: 12px;
  background: var(--card);
}

.panel.empty { justify-items: center; gap: 0.5rem; padding-block: 3.5rem }
.panel.empty p { max-width: 30rem }

.results { display: grid; grid-template-columns: minmax(0, 1fr); align-content: start; gap: 1rem }

/* The old results fade only if the new ones take long enough to notice. */
.results[aria-busy="true"] > .panel { opacity: 0.45; transition: opacity 0.2s 0.25s }
.working {
  position: fixed;
  z-index: 5;
  inset: auto 50% 1.5rem auto;
  translate: 50%;
  padding: 0.6rem 1rem;
  border: 1px solid var(--border);
  border-radius: var(--radius);
  background: var(--popover);
  box-shadow: 0 4px 16px #0002;
  animation: appear 0.2s 0.25s backwards;
}
@keyframes appear { from { opacity: 0 } }

details.panel { display: block; padding-block: 0.6rem }
details.panel > summary { font-size: 1.05rem; font-weight: 600 }

.panel > header { display: flex; flex-wrap: wrap; align-items: start; justify-content: space-between; gap: 0.3rem 1rem }
.panel > header h2 { font-size: 1.05rem }
.panel > header hgroup p { margin: 0; color: var(--muted-foreground); font-size: 0.85rem }

/* What the charts share. Their drawings stretch to fit, and their labels are HTML, which doesn't. */
:root { --work: light-dark(#bcd9e4, #27505f) }

.chart { padding: 0.6rem 0.6rem 0 4.4rem }
.plot { position: relative; user-select: none }
.layer { position: absolute; inset: 0; width: 100%; height: 100% }
.y-mark { position: absolute; left: 0; right: 0; border-top: 1px solid var(--border) }
.x-axis { position: relative; height: 1.5rem; border-top: 1px solid var(--input) }
.y-mark span, .x-axis span {
  position: absolute;
  color: var(--muted-foreground);
  font-size: 0.75rem;
  white-space: nowrap;
}
.y-mark span { right: calc(100% + 0.5rem); translate: 0 -50% }
.x-axis span { top: 0.2rem; translate: -50% }

/* Idle time is always striped, and each cause has its own direction as well as its own color. */
.idle {
  fill: var(--cause);
  mask-image: repeating-linear-gradient(var(--stripes), #000 0 1.5px, #0005 2.5px 5px, #000 6px);
}
[data-cause="memory"] { --cause: light-dark(#ee6c2b, #f58a4b); --stripes: 135deg }
[data-cause="cap"] { --cause: light-dark(#d6409f, #e45cb4); --stripes: 0deg }
[data-cause="waiting"] { --cause: light-dark(#a68ae0, #8d72cf); --stripes: 45deg }
[data-cause="no_jobs"] { --cause: light-dark(#b4bcc4, #5d6670); --stripes: 90deg }

.legend { display: flex; flex-wrap: wrap; gap: 0.3rem 1.1rem; margin: 0; padding: 0; list-style: none; font-size: 0.85rem }
.legend li { overflow-wrap: anywhere; display: flex; align-items: center; gap: 0.35rem; margin: 0 }
.swatch { flex: none; width: 0.9rem; height: 0.9rem; border-radius: 3px }
.swatch.idle { background: var(--cause) }

/* Stages keep clear of the orange, the magenta and the violet that mean idle time. */
[data-stage="0"] { --stage: light-dark(#33485e, #b9c8d8) }
[data-stage="1"] { --stage: #3fb8af }
[data-stage="2"] { --stage: #e0b030 }
[data-stage="3"] { --stage: #3b86c6 }
[data-stage="4"] { --stage: #c9446d }
[data-stage="5"] { --stage: #6aa84a }
[data-stage="6"] { --stage: #7cc4ee }
[data-stage="7"] { --stage: #8d6748 }
[data-stage="8"] { --stage: #1c7563 }
[data-stage="9"] { --stage: #ee9dbb }
[data-stage="10"] { --stage: #3f51b5 }
[data-stage="11"] { --stage: #b3c94e }
.swatch[data-stage] { background: var(--stage) }

/* On a wide screen the inputs stay beside the results, and scroll by themselves. */
.workspace { display: grid; grid-template-columns: 24.5rem minmax(0, 1fr); align-items: start; gap: 1rem }
.inputs { display: grid; grid-template-columns: minmax(0, 1fr); align-content: start; gap: 1rem }
.inputs > .panel { padding-inline: 1.1rem }

@media screen and (width >= 62rem) {
  .inputs {
    position: sticky;
    top: 0.75rem;
    max-height: calc(100dvh - 5.75rem); /* Its bottom edge is in sight even beneath the masthead. */
    overflow-y: auto;
    scroll-padding-bottom: 2.5rem;
    scrollbar-color: var(--muted-foreground) var(--secondary);
    scrollbar-width: thin;
  }
}

/* In one column the long list of stages comes after the charts. */
@media (width < 62rem) {
  .workspace { grid-template-columns: minmax(0, 1fr); gap: 0.7rem }
  .inputs, .results { display: contents }
  .inputs > .stages { order: 1 }
  .results > details { order: 2 }
}

@media (width < 40rem) {
  .inputs > .panel, .results > .panel:not(.verdict) { padding-inline: 0.9rem }
  .chart { padding: 0.6rem 0.3rem 0 3.5rem }
  .y-mark span, .x-axis span { font-size: 0.68rem }
  .y-mark span { right: calc(100% + 0.3rem) }
}
