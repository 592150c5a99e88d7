main { max-width: 100rem; margin-inline: auto; padding: 0.9rem 1.5rem }

header { display: flex; flex-wrap: wrap; align-items: center; gap: 0.6rem 1.5rem; padding-bottom: 0.7rem; border-bottom: 3px double #d9ae5a70 }
hgroup { flex: 1 }
h1 { font-size: 1.6rem; font-weight: 400; letter-spacing: 0.14em; text-transform: uppercase; color: var(--brass); white-space: nowrap }
h1 i { color: var(--ivory) }
hgroup p { margin: 0; font: italic 1rem var(--font-heading); color: var(--faint) }

.floor { display: grid; grid-template: "lane briefing" auto "lane desk" 1fr / minmax(0, 1fr) 18.5rem; gap: 1rem 2rem; margin: 0; padding: 0.9rem 0 0 }

/* The plan is as wide as it can be while its controls still fit in the window. */
.lane { grid-area: lane; display: grid; align-content: start; gap: 0.6rem; width: min(100%, max((100dvh - 13.5rem) * 1.6, 28rem)); margin-inline: auto }

.briefing { grid-area: briefing }
.title { display: flex; justify-content: space-between; align-items: center; gap: 0.4rem }
h2 { margin: 0; font: 400 1.9rem/1.2 var(--font-heading) }
h2 small { display: block; font: 600 0.75rem var(--font-sans); letter-spacing: 0.2em; text-transform: uppercase; color: var(--brass) }
.briefing p { margin-top: 0.3rem; color: var(--faint) }

@media (max-width: 60rem) {
  main { padding: 0.6rem 0.9rem 1.5rem }
  h1 { font-size: 1.05rem; letter-spacing: 0.08em }
  hgroup p { display: none }
  .floor { grid-template-columns: minmax(0, 1fr) 16.5rem; gap: 0.5rem 1rem; padding-top: 0.5rem }
  h2 { font-size: 1.15rem }
  h2 small { display: inline; margin-right: 0.3rem }
  .briefing p { margin: 0; font-size: 0.85rem; line-height: 1.35 }
}

/* The title shrinks to leave room for the buttons, and wraps if a wide typeface still won't fit. */
@media (max-width: 24rem) {
  header { column-gap: 0.5rem }
  h1 { font-size: min(1.05rem, 7vw - 0.55rem); line-height: 1.1; white-space: normal }
}

@media (orientation: portrait) and (max-width: 60rem) {
  .floor { grid-template: "briefing" "lane" "desk" / minmax(0, 1fr) }
  .lane { width: 100% }

  /* A shift's calls take the title's place above the plan. */
  .floor.on-duty { grid-template: "board" "lane" "desk" "briefing" / minmax(0, 1fr); row-gap: 0.25rem; padding-top: 0.25rem }
  .on-duty .briefing { display: flex; flex-direction: column; gap: 0.4rem }
}

/* On a short phone the floor's advice goes below the controls, so that the plan has the rest of the screen. */
@media (orientation: portrait) and (max-height: 44rem) {
  .floor { grid-template-areas: "title" "lane" "advice" "desk"; grid-template-rows: none }
  .briefing { display: contents }
  .title { grid-area: title }
  .briefing p { grid-area: advice }
}
