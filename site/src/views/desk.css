aside { grid-area: desk; display: grid; align-content: start; gap: 0.9rem }

.remark { display: grid; align-items: center; min-height: 4.6rem; margin: 0; padding: 0.5rem 0.8rem; border-radius: var(--radius); background: var(--ivory); color: #2b1d0c; font: italic 1rem/1.25 var(--font-heading) }

.tools { display: flex; gap: 0.35rem }
.tools button { flex: 1 1 auto; gap: 0.3rem; padding-inline: 0.4rem; border: 1px solid var(--rule); background: var(--panel); color: var(--ivory); font-size: 0.8rem; white-space: nowrap }
.tools button:enabled:hover { border-color: var(--brass) }

dl { display: flex; justify-content: space-between; margin: 0 }
dt { font-size: 0.7rem; font-weight: 600; letter-spacing: 0.16em; text-transform: uppercase; color: var(--faint) }
dd { margin: 0; font: 1.9rem/1.1 var(--font-heading) }
dd small { font-size: 0.95rem; color: var(--faint) }
.disturbed dd { color: #ff9d80 }

ul { margin: 0; padding: 0; list-style: none; border-top: 1px solid var(--rule) }
li { display: flex; align-items: center; gap: 0.5rem; margin: 0; padding: 0.35rem 0; border-bottom: 1px solid var(--rule); font-size: 0.85rem }
.who { flex: 1; color: var(--ivory) }
.state { white-space: nowrap }
.waiting { color: #f0cf8c }
.served { color: #86dfb0 }
.asleep, .asleep .who { color: #93a8cc }
.woken { color: #ff9d80 }

.best { margin: 0; font: italic 0.95rem var(--font-heading); color: var(--faint) }

@media (max-width: 60rem) {
  .remark { min-height: 3.5rem }
}
