.slider { display: grid; grid-template-columns: var(--slider-label, 3.6rem) 1fr 3rem; gap: .5rem; align-items: center }
input { width: 100%; min-width: 0 }
b { text-align: right; font-variant-numeric: tabular-nums; white-space: nowrap }
