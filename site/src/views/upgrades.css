ul {
  display: grid;
  grid-template-columns: max-content minmax(0, 1fr) max-content max-content max-content;
  gap: 0.6rem 1.1rem;
  margin: 0;
  padding: 0;
}
li { display: grid; grid-column: 1 / -1; grid-template-columns: subgrid; align-items: center; margin: 0 }
.name, .time, .safe-time { display: grid; line-height: 1.3 }
.time { min-width: 7.5rem; max-width: 10rem }

.track { border-radius: 5px; background: var(--secondary) }
.bar { height: 1.3rem; border-radius: 5px; background: var(--bar); transition: width 0.25s }
[data-upgrade="as_it_is"] { --bar: light-dark(#8e9aa5, #68737e) }
[data-upgrade="cores"] { --bar: #3b86c6 }
[data-upgrade="memory"] { --bar: #ee8a4f }
[data-upgrade="both"] { --bar: linear-gradient(90deg, #3b86c6, #ee8a4f) }

@media (width < 78rem) {
  ul { grid-template-columns: minmax(0, 1fr) max-content max-content max-content; row-gap: 0.9rem }
  li { row-gap: 0.3rem }
  .track { grid-area: 2 / 1 / 3 / -1 }
  .bar { height: 0.6rem }
}

@media (width < 40rem) {
  ul { grid-template-columns: repeat(2, minmax(0, 1fr)) }
  .time, .safe-time { grid-row: 3; align-self: start; min-width: 0 }
  li :global(button) { justify-self: end }
}
