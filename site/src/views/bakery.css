.bench { display: grid; grid-template-rows: auto 1fr; border-radius: 14px; overflow: hidden; background: var(--dresser); box-shadow: var(--lift) }

.bare { padding: 3.5rem 1.5rem; text-align: center; font: 1.15rem var(--font-heading); color: #f4ecd8 }
.bare h2 { margin-bottom: .4rem; font-size: 1.7rem; color: var(--gold) }
