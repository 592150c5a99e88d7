.waiting { --boards: #c89552; --rug: #f0cf8c; --trim: #9a5f26; --words: #38200a }
.served { --boards: #35705c; --rug: #5aa182; --trim: #c9ebd2; --words: #f1fbf2; --ink: #14543b }
.asleep { --boards: #15243f; --rug: #1d3152; --trim: #2f4870; --words: #9db2d6; --quilt: #41619b }
.woken { --boards: #8f3423; --rug: #b9502f; --trim: #f0a77c; --words: #fff0e4; --ink: #a11d12; --quilt: #e08a5b }

.boards { fill: var(--boards); transition: fill 0.4s }
.rug { fill: var(--rug); stroke: var(--trim); stroke-width: 2; transition: fill 0.4s }

text { text-anchor: middle; fill: var(--words) }
.number { font: 700 17px var(--font-heading); letter-spacing: 2px; translate: 0 calc(var(--rug-height) / -2 - 9px) }
.guest { font: italic 16px var(--font-heading); translate: 0 calc(var(--rug-height) / 2 + 21px) }

/* On end, a rug may be too narrow for a name, and a door that has fallen open may lie below it. */
@media (orientation: portrait) and (max-width: 60rem) {
  .guest { translate: 0 calc(var(--rug-width) / -2 - 10px) }
  .number { translate: 0 calc(var(--rug-width) / -2 + 21px) }
}

.cloth { fill: #fffaf0; stroke: #0003; stroke-width: 2 }
.plate { fill: none; stroke: var(--brass); stroke-width: 1.5 }
.dish { color: #6b3410; font-size: 30px }
.call { fill: none; stroke: #fff; stroke-width: 3; opacity: 0; animation: call 2.2s ease-out infinite }

.tip rect { fill: #38200a }
.tip text { font: 700 20px var(--font-sans); fill: #ffe3a1 }

.bed { fill: #c5cde0; stroke: #0005; stroke-width: 2 }
.pillow { fill: #f4f6fb }
.head { fill: #dcaa82 }
.nightcap, .quilt { fill: var(--quilt) }
.face { fill: none; stroke: #3b2214; stroke-width: 1.5; stroke-linecap: round }
.outcry { font: 900 34px var(--font-heading); fill: #ffe28a }
.snore { font: italic 700 18px var(--font-heading); animation: snore 3s linear infinite }
.snore.later { animation-delay: -1.5s }

.stamp { rotate: -6deg; animation: stamp 0.35s ease-out }
.stamp rect { fill: #fffaf0; stroke: var(--ink); stroke-width: 2 }
.stamp text { font: 700 13px var(--font-sans); letter-spacing: 1px; fill: var(--ink) }

@keyframes call { from { opacity: 0.9 } to { opacity: 0; scale: 1.5 } }
@keyframes stamp { from { opacity: 0; scale: 2.2 } }
@keyframes snore { 0% { opacity: 0 } 30% { opacity: 1 } 100% { opacity: 0; translate: 12px -24px } }

@media (prefers-reduced-motion: reduce) {
  .call, .snore, .stamp { animation: none }
}
