/* It stays in view, so that time can be passed while watching the microscope or the chart. */
.clock {
  position: sticky; top: 0; z-index: 2;
  display: flex; flex-wrap: wrap; gap: .3rem 1rem; align-items: center;
  padding: .5rem 0; background: var(--linen);
}

p { display: flex; gap: .5rem; align-items: center; min-width: 12rem; font: 600 1.25rem var(--font-heading); white-space: nowrap }
.row { --gap: .4rem }

@media (width < 46rem) {
  .clock { justify-content: space-between }
  .row { --gap: .25rem; order: 1; flex-basis: 100% }
  .row button { flex: auto; padding-inline: .3rem }
}
