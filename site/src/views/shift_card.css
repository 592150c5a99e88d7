.ending { width: min(24rem, 100vw - 2rem); text-align: center }
h2 { margin: 0; font: 400 1.8rem var(--font-heading) }
.sum { margin: 0.8rem 0 1rem; color: var(--faint) }
.sum b { display: block; font: 3.4rem/1.1 var(--font-heading); color: #ffd678 }
.best { margin: 1rem 0 0; font: italic 1rem var(--font-heading); color: var(--faint) }
footer { display: flex; flex-wrap: wrap; justify-content: center; gap: 0.6rem; margin-top: 1.2rem }

[role="status"] { margin: 0 }
[role="status"] p { margin: 0.6rem 0 0; font-size: 0.85rem; color: var(--faint) }
[role="status"] .dare { margin-top: 0.2rem; padding: 0.3rem 0.5rem; border: 1px solid var(--rule); border-radius: var(--radius); background: var(--night); color: var(--ivory); overflow-wrap: anywhere; user-select: all }

@media (max-width: 24rem) {
  .ending { padding: 1rem 0.8rem }
  .ending :global(dt) { letter-spacing: 0.04em }
  footer { gap: 0.5rem; margin-top: 1rem }
  footer button { padding-inline: 0.6rem }
}
