.result { width: min(27rem, 100vw - 2rem); text-align: center }
.floor { font-size: 0.75rem; font-weight: 600; letter-spacing: 0.2em; text-transform: uppercase; color: var(--brass) }
h2 { margin: 0.3rem 0 0; font: 400 2rem var(--font-heading) }

ul { display: grid; grid-template-columns: repeat(3, 1fr); gap: 0.5rem; margin: 1.4rem 0; padding: 0; list-style: none }
li { display: grid; justify-items: center; align-content: start; gap: 0.5rem; margin: 0; font-size: 0.85rem; color: var(--faint) }
li :global(svg) { width: 3.2rem; height: 3.2rem; stroke-width: 1 }
.earned { color: var(--ivory) }
.earned :global(svg) { fill: #ffd678; stroke: #ffe9b8; filter: drop-shadow(0 0 10px #ffcf6a80); animation: award 0.45s backwards }
.earned:nth-child(2) :global(svg) { animation-delay: 0.2s }
.earned:nth-child(3) :global(svg) { animation-delay: 0.4s }

.total { font: italic 1rem var(--font-heading); color: var(--faint) }
footer { display: flex; justify-content: center; gap: 0.6rem; margin-top: 1.2rem }

@keyframes award { from { opacity: 0; scale: 2.2; rotate: -50deg } }

@media (prefers-reduced-motion: reduce) {
  .earned :global(svg) { animation: none }
}
