.microscope { display: grid; grid-template-columns: 18rem 1fr 1fr; gap: 1.2rem 2.2rem; align-items: center }
canvas { max-width: 18rem; margin: auto }

h3 { margin-bottom: .6rem; font-size: 1.05rem; font-style: italic; font-weight: 400 }
ul { display: grid; gap: .8rem; margin: 0; padding: 0 }

.strain { display: grid; grid-template-columns: auto 1fr auto; gap: 0 .5rem; align-items: center; margin: 0 }
.strain i { font-size: .8rem; color: var(--muted-foreground) }
.strain small, .bar { grid-column: 2 / -1 }
.absent :is(strong, b) { font-weight: 400; color: var(--muted-foreground) }
.swatch { width: .8rem; height: .8rem; border-radius: 50% }
.bar { height: 6px; margin: .2rem 0; border-radius: 3px; overflow: hidden; background: #efe3c9 }
.bar span { display: block; height: 100% }

@media (width < 60rem) {
  .microscope { grid-template-columns: 1fr 1fr }
  canvas { grid-column: 1 / -1 }
}

@media (width < 40rem) { .microscope { grid-template-columns: 1fr } }
