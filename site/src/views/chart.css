.chart { display: grid; grid-template: repeat(3, 1fr) auto / auto minmax(0, 1fr); gap: .2rem .8rem; align-items: center }
.chart > span { grid-column: 1; font: italic 1.05rem var(--font-heading) }
canvas { grid-area: 1 / 2 / 4; height: 13rem }
small { grid-area: 4 / 2; display: flex; justify-content: space-between; white-space: nowrap }
