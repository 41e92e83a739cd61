form { gap: .7rem }
.amounts { --slider-label: 5.6rem; display: grid; gap: .4rem }

.dough { display: flex; justify-content: space-between; padding-top: .5rem; border-top: 1px solid var(--rule) }
.dough b { font-variant-numeric: tabular-nums; white-space: nowrap }
