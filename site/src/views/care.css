.care { gap: .6rem }

.vitals { display: flex; gap: .6rem; justify-content: space-between }
.vitals dt { font-size: .75rem; font-weight: 400; color: var(--muted-foreground) }
.vitals dd { margin: 0; font: 600 1.1rem var(--font-heading); white-space: nowrap }

.feeding { display: grid; gap: .45rem; padding-top: .7rem; border-top: 1px solid var(--rule) }
.flours button { text-transform: capitalize }
.routine { display: grid; grid-template-columns: 3.6rem 1fr 5.4rem; gap: .5rem; align-items: center }
.routine small { text-align: right; white-space: nowrap }

/* It keeps two lines, so that the button doesn't move as the words change. */
#plan { min-height: 2lh; text-wrap: balance; font-size: .85rem }

.chores { display: grid; grid-auto-flow: column; grid-auto-columns: 1fr; gap: .45rem }
