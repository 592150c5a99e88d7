@import "stet/look";

@palette { color: #d9ae5a; gray: cool }

:root {
  color-scheme: dark;
  --font-heading: "Iowan Old Style", "Palatino Linotype", Palatino, Georgia, "Liberation Serif", serif;
  --radius: 6px;

  --night: #0b191d;
  --panel: #11262b;
  --rule: #2b464b;
  --ivory: #f3e8d0;
  --brass: #d9ae5a;
  --faint: #a3b8b8;
  --ball: #5fe3dc;
}

/* Each kind of door has a color. */
.kind-push { --paint: #d98b4a }
.kind-swing { --paint: #6db8f5 }
.kind-latched { --paint: #f5d04f }
.kind-pull { --paint: #ff86b8 }
.kind-linked { --paint: #b892f5 }
.kind-revolving { --paint: #7fe6a8 }

body { min-height: 100dvh; background: radial-gradient(120% 90% at 40% 30%, #15323a, var(--night)); color: var(--ivory) }

dialog { border: 3px double var(--brass); background: var(--panel); color: var(--ivory) }
dialog::backdrop { background: #050d1099 }
