.lift { display: flex; gap: 0.4rem; border: 0; box-shadow: none; overflow: visible; background: none }
.lift :global([role="tab"]) { position: relative; display: grid; justify-items: center; gap: 0.1rem; height: auto; margin: 0; padding: 0; border: 0; box-shadow: none; background: none }

.lamp {
  display: grid;
  place-items: center;
  width: min(2.3rem, 10.5vw);
  aspect-ratio: 1;
  border: 2px solid var(--brass);
  border-radius: 50%;
  font: 700 1.1rem var(--font-heading);
  color: var(--brass);
  transition: background 0.2s, box-shadow 0.2s;
}
.lamp:hover { background: #d9ae5a30 }
.lift :global([aria-selected="true"]) .lamp { background: #ffe3a1; color: #3a2506; box-shadow: 0 0 14px #ffcf6a99 }

.stars { font-size: 0.62rem; line-height: 1.2; color: var(--rule) }
.stars b { font-weight: 400; color: #ffd678 }

.queue { padding-inline: 0.3rem; font-size: 0.75rem; line-height: 1; color: var(--faint) }
.queue.ringing { color: #ffd678 }

@media (max-width: 40rem) {
  .lift { flex: 1 0 100%; justify-content: space-between; gap: 0; order: 1 }
  .lift:has(.queue) { justify-content: space-evenly }
}
