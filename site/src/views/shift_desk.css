aside { grid-area: desk }
aside, .counter { display: grid; align-content: start; gap: 0.9rem }

.board { display: grid; grid-template-columns: 1fr auto; gap: 0.4rem }
h3, .takings, dt { margin: 0; font: 600 0.7rem/1.4 var(--font-sans); letter-spacing: 0.16em; text-transform: uppercase; color: var(--faint) }
h3 b, .takings b, dd { display: block; margin: 0; font: 1.9rem/1.1 var(--font-heading); letter-spacing: 0; color: var(--ivory) }
.takings { text-align: right }
.takings b { color: #ffd678 }
.in-debt b { color: #ff9d80 }

.calls { grid-column: 1 / -1; margin: 0; padding: 0; list-style: none; border-top: 1px solid var(--rule) }
li { display: flex; align-items: center; gap: 0.5rem; margin: 0; padding: 0.35rem 0.4rem; border-bottom: 1px solid var(--rule); font-size: 0.9rem }
.here { background: #d9ae5a26 }
.name { flex: 1 }
.offer { white-space: nowrap; color: #f0cf8c }

dl { display: flex; justify-content: space-between; margin: 0 }

button { justify-self: start; gap: 0.3rem; border: 1px solid var(--rule); background: var(--panel); color: var(--ivory); font-size: 0.8rem }
button:enabled:hover { border-color: var(--brass) }

/* On a tall screen, the calls and the takings are one line above the plan. */
@media (orientation: portrait) and (max-width: 60rem) {
  aside { display: contents }
  .counter { grid-area: desk; margin-block: 0.3rem 1rem }
  .board { grid-area: board; grid-template-columns: auto 1fr auto; align-items: center }
  h3, .takings { font-size: 0.6rem; line-height: 1; letter-spacing: 0.02em }
  h3 b, .takings b { font-size: 1.1rem; line-height: 1 }
  .calls { grid-area: 1 / 2; display: flex; justify-content: center; gap: 0.2rem; border: 0 }
  li { gap: 0.25rem; padding: 0.2rem 0.25rem; border: 1px solid var(--rule); border-radius: var(--radius); font-size: clamp(0.7rem, 3.4vw, 0.9rem); line-height: 1.1rem }
  .here { border-color: var(--brass) }
  .name, li :global(svg) { display: none }
}
