.bench { display: grid; grid-template-rows: auto 1fr; border-radius: 14px; overflow: hidden; background: var(--dresser); box-shadow: var(--lift) }
