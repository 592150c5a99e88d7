.controls { display: grid; grid-template-columns: 3fr 2fr auto; gap: 1.5rem; align-items: center }
label { gap: 0.15rem; min-width: 0 }
label span { display: flex; justify-content: space-between; gap: 0.5rem; color: var(--faint); white-space: nowrap }
label b { color: var(--ivory); font-variant-numeric: tabular-nums }
input { width: 100%; accent-color: var(--ball) }

#bowl { height: 3rem; padding-inline: 2.25rem; font: 700 1.15rem var(--font-heading); letter-spacing: 0.12em; text-transform: uppercase }
#bowl[aria-disabled="true"] { opacity: 0.45 }

@media (max-width: 40rem) {
  .controls { grid-template-columns: 4fr 3fr auto; gap: 0.9rem }
  #bowl { padding-inline: 0.9rem; font-size: 1rem }
}
