.dresser { display: grid; grid-template-rows: auto 1fr; border-radius: 14px; overflow: hidden; background: var(--dresser); box-shadow: var(--lift) }
canvas { cursor: pointer }

.dresser :global([role=tablist]) { display: grid; grid-template-columns: repeat(3, 1fr); gap: 0; border: 0; box-shadow: none }
.dresser :global([role=tab]) {
  display: flex; flex-wrap: wrap; gap: 0 .6rem; align-items: baseline; align-content: center; justify-content: center;
  height: auto; margin: 0; padding: .6rem .3rem; border: 0; border-radius: 0;
  color: #e9e2cf; outline-offset: -4px;
}
.dresser :global([role=tab][aria-selected=true]) { background: var(--gold); color: #33230f; box-shadow: none }

strong { font: 600 1.2rem var(--font-heading) }
small { color: inherit; font-size: .85rem }

@media (width < 36rem) { strong { flex-basis: 100% } }
