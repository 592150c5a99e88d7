@import "stet/look";

@palette { color: #d9ae5a; gray: cool }

:root {
  color-scheme: dark;
  --font-heading: "Iowan Old Style", "Palatino Linotype", Palatino, Georgia, "Liberation Serif", serif;
  --radius: 6px;

  --night: #0b191d;
  --panel: #11262b;
  --rule: #2b464b;
  --ivory: #f3e8d0;
  --brass: #d9ae5a;
  --faint: #a3b8b8;
  --ball: #5fe3dc;

  /* Each kind of door has a color. */
  --push: #d98b4a;
}

body { background: radial-gradient(120% 90% at 40% 30%, #15323a, var(--night)) fixed; color: var(--ivory) }
