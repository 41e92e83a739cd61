ul { display: grid; grid-template-columns: repeat(auto-fit, minmax(12rem, 1fr)); gap: .8rem; margin: 0; padding: 0 }
li { display: flex; flex-direction: column; gap: .5rem; margin: 0; padding: .8rem .9rem; border: 1px solid var(--rule); border-radius: 10px; background: #fbf2de }
li.won { border-color: #d9a83a; background: #fbe7b2 }

h3 { font-size: 1.2rem }
q { font: italic 1.05rem/1.3 var(--font-heading) }
details, summary { margin: 0; padding: 0; border: 0; font-size: .85rem }
summary { font-weight: 400; color: var(--primary-text) }

footer { display: flex; align-items: center; justify-content: space-between; margin-top: auto }
.best { display: flex; gap: .2rem; align-items: center }
.won .best { font-weight: 700 }
