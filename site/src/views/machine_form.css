.machine-form { gap: 0.55rem }
.dial { display: grid; grid-template-columns: 4.2rem minmax(0, 1fr) 7.8rem; align-items: center; gap: 0.6rem }
.dial :global([type="range"]) { width: 100% }
.dial > small { font-size: 0.8rem; line-height: 1.15; text-align: right }
.dial .input :global(input) { width: 100%; min-width: 0; text-align: right }
.dial .input > span { flex: none; width: 2.1rem; font-size: 0.8rem }
