@import "stet/look";

@palette { color: #a4481f; gray: warm }

:root {
  --font-heading: "Iowan Old Style", "Palatino Linotype", Palatino, Georgia, "Liberation Serif", serif;
  --linen: #f6eddb;
  --paper: #fffaf0;
  --rule: #e6d8bd;
  --dresser: #263c36;
  --gold: #f0c25e;
  --lift: 0 1px 2px rgb(70 40 10 / .12), 0 6px 18px rgb(70 40 10 / .08);
}

html, body { background: var(--linen) }
main { background: none; max-width: 82rem; margin: 0 auto; padding: 1rem clamp(.75rem, 2vw, 1.5rem) 3rem }
canvas { display: block; width: 100%; height: auto }
h2, h3 { font-family: var(--font-heading); letter-spacing: 0 }
h2 { font-size: 1.4rem }
h2, h3, p, dl { margin: 0 }

button:not(.primary, .ghost, .plain, .link, .danger, [role=tab], .segmented *, th *, .toast *) {
  background: var(--paper);
  box-shadow: inset 0 0 0 1px #d5c3a0;

  &:enabled:hover { background: #fbeecb }
}

[role=tabpanel] { display: grid; grid-template-columns: minmax(0, 1fr); padding: 0; margin: 0 }

.masthead { display: flex; flex-wrap: wrap; gap: .5rem 2rem; align-items: center; justify-content: space-between; margin-bottom: .9rem }
.masthead h1 { font-size: 2.1rem; line-height: 1.1; color: #3b2412 }
.masthead hgroup { flex: 1 1 24rem }
.masthead [role=tab] { font: 600 1.25rem var(--font-heading) }
.masthead em { font-weight: 400; color: var(--primary-text) }

.sheet {
  display: flex; flex-direction: column; gap: .8rem; min-width: 0;
  padding: 1rem 1.1rem; border-radius: 14px; background: var(--paper); box-shadow: var(--lift);
}
.sheet > header { display: flex; flex-wrap: wrap; gap: 0 1rem; align-items: baseline; justify-content: space-between }

/* A picture with a sheet beside it. */
.stage { display: grid; grid-template-columns: minmax(0, 1fr) 23rem; gap: 1rem }
:is(.stage, .bare) ~ .sheet { margin-top: 1rem }
@media (width < 60rem) { .stage { grid-template-columns: minmax(0, 1fr) } }

.choices { display: flex; gap: 2px; padding: 3px; border-radius: 10px; background: #efe3c9 }
.choices button { flex: 1; display: block; padding: .3rem .2rem; border-radius: 8px; text-align: center; line-height: 1.25 }
.choices button[aria-pressed=true] { background: var(--dresser); color: var(--paper) }
.choices small { display: block; color: inherit; font-size: .72rem; white-space: nowrap }

.caution { font-size: .85rem; font-weight: 600; color: #b02f1c }

dialog { background: var(--paper) }
dialog .outcome { min-height: 2lh; color: var(--muted-foreground) }

.colophon { display: flex; flex-wrap: wrap; gap: .5rem 1rem; align-items: center; justify-content: space-between; margin-top: 1.5rem }

.sheet tr { --row-background: var(--paper) }
