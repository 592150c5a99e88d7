.bang { fill: #ff7a59; fill-opacity: 0.05; stroke: #ff9d80; stroke-opacity: 0.6; stroke-width: 2; stroke-dasharray: 8 7; animation: bang 0.7s ease-out }

.callout { font: 700 19px var(--font-sans); text-anchor: middle; fill: #fff3c4; stroke: #1a0c08; stroke-width: 5; stroke-linejoin: round; paint-order: stroke }
/* The forecast's outline is thick enough to blot out a handle or a mark that's behind it. */
.callout:not(.fleeting) { stroke-width: 13 }
.fleeting { animation: fleet 1.8s ease-out forwards }

@keyframes bang {
  from { scale: 0.05; fill-opacity: 0.7; stroke-width: 16; stroke-opacity: 1 }
  30% { scale: 1; fill-opacity: 0.25 }
}
@keyframes fleet { 70% { opacity: 1 } to { opacity: 0; translate: 0 -22px } }

@media (prefers-reduced-motion: reduce) {
  .bang { animation: none }
}
