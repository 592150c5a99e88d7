.help { width: min(46rem, 100vw - 2rem); max-width: none }
h2 { font: 400 1.7rem var(--font-heading); outline: none }
h3 { margin: 1.4rem 0 0; font: 400 1.3rem var(--font-heading) }
p { margin-block: 0.6rem; color: var(--faint) }

.keys { display: grid; grid-template-columns: 3fr 2fr; gap: 2rem; margin-top: 1rem; font-size: 0.9rem }
ul { display: grid; gap: 0.6rem; margin: 0; padding: 0; list-style: none }
li { margin: 0; padding-left: 0.8rem; border-left: 6px solid var(--paint); border-radius: 3px }
b { display: block; color: var(--paint) }

@media (max-width: 40rem) {
  .keys { grid-template-columns: 1fr }
}
