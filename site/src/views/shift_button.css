.switch { flex: none; gap: 0.3rem; height: 1.9rem; min-height: 0; padding: 0 0.6rem; border: 1px solid var(--brass); background: var(--panel); color: #ffe3a1; font-size: 0.8rem; white-space: nowrap }
.switch:hover { background: #d9ae5a30 }

.picker { width: min(24rem, 100vw - 2rem) }
h2 { margin: 0; font: 400 1.7rem var(--font-heading) }
p { margin: 0; color: var(--faint) }
.refusal { color: #ff9d80 }

/* On a phone it overhangs the floor's title, so that it takes no height from the plan. */
@media (max-width: 60rem) {
  .switch { height: 1.6rem; margin-top: -0.25rem; padding-inline: 0.4rem }
}
