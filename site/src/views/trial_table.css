/* A column grows to fit what's in it, where the data table would cut that off. These widths have
   room for the usual figures, so that the columns hold still as the rows scroll by. */
#trials :global(table) { table-layout: auto; min-width: 58em }
#trials :global(th) { width: 9.6%; padding-block: 0.25rem }
#trials :global(th:has(button)) { width: 17.3% }
#trials :global(th), #trials :global(th > span) { white-space: normal }

/* A heading's button reaches this far past its text. */
#trials :global(tr > :last-child) { padding-inline-end: 6px }

.flagged { display: flex; align-items: baseline; justify-content: end; gap: 0.4rem }
.badge { margin-inline-end: auto }
