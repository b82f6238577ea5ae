p, ul { max-width: 46rem; margin-block: 0.6rem }
ul { display: grid; gap: 0.3rem; padding: 0 }
li { display: flex; align-items: baseline; gap: 0.5rem; margin: 0 }
.swatch { translate: 0 0.1rem }
