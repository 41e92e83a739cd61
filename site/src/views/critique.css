.remarks { display: flex; gap: 1.1rem; align-items: center; padding: .9rem 1.2rem; color: #f4ecd8 }
.remarks canvas { flex: none; width: clamp(4rem, 12vw, 6rem) }
.remarks h2 { font-size: 1.7rem; color: var(--gold) }
.remarks p { font: 1.15rem/1.35 var(--font-heading) }

.title { display: flex; gap: .5rem; align-items: center; justify-content: space-between }
small { display: block; font-weight: 400; color: var(--muted-foreground) }

.score { flex: none; display: grid; place-content: center; width: 5rem; height: 5rem; border-radius: 50%; background: #efe3c9; text-align: center }
.score b { font: 700 2rem/1 var(--font-heading) }
.score small { display: flex; align-items: center; justify-content: center; font-size: .7rem; color: inherit }
.rosette { background: var(--gold); outline: 5px dotted var(--gold); outline-offset: -2px }

dl { flex: 1; display: grid; grid-template-columns: 1fr; gap: 0 }
.measurement {
  display: grid; grid-template-columns: 1fr auto 2.2rem; gap: .5rem; align-items: center;
  margin: 0 -.5rem; padding: .3rem .5rem; border-top: 1px solid var(--rule);
}
dt { color: inherit; white-space: nowrap }
dd { margin: 0; text-align: right }
.measured { font: 600 1.15rem var(--font-heading); white-space: nowrap }
.lost { font-weight: 600; color: #35704f }
.missed .lost { color: #b02f1c }
.largest { background: #fbe3d3; box-shadow: inset 3px 0 #d03a2c }
