.stage {
  position: relative;
  aspect-ratio: 960 / 600;
  overflow: hidden;
  border-radius: 10px;
  outline: 1px solid var(--rule);
  background: radial-gradient(#ffffff14 1px, transparent 1.5px) 0 0 / 20px 20px, #08151980;
  user-select: none;
  touch-action: none;
}
.stage.ready { cursor: crosshair }
.stage > svg { display: block; width: 100%; pointer-events: none }

/* On a tall screen the plan stands on end, and its words and furniture turn back to stay upright. */
@media (orientation: portrait) and (max-width: 60rem) {
  /* It leaves room for its controls if it can, and always fits below the header and the title. */
  .stage { aspect-ratio: 600 / 960; width: min(100%, max((100dvh - 19rem) / 1.6, 17rem), (100dvh - 10.5rem) / 1.6); margin-inline: auto }
  .stage > svg { position: absolute; top: 50%; left: 50%; width: 160%; max-width: none; translate: -50% -50%; rotate: -90deg }
  .stage :global(.upright) { rotate: 90deg }
  .stage :global(:is(.latch, .callout, .handle > *)) { scale: 1.4 }
}
