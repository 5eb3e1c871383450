@import "stet/look";

@palette { color: #1f6f63; gray: warm }

:root {
  --font-heading: "Iowan Old Style", "Palatino Linotype", Palatino, Georgia, "Liberation Serif", serif;
  --radius: 10px;
  --paper: light-dark(#f7f2e8, #191715);
  --sheet: light-dark(#fffdf9, #23201d);
  --rule: light-dark(#e4dccd, #3b3631);
  --note: light-dark(#f3e3b8, #3a3018);
  --short: light-dark(#b3261e, #ff9088);
  --short-wash: color-mix(in srgb, var(--short) 11%, var(--sheet));
}

html, body { background: var(--paper) }
h1, h2, h3, p { margin: 0 }
h1, h2, h3 { font-family: var(--font-heading) }
h2 { font-size: 1.35rem }
h3 { font-size: 1.15rem }

/* Each job has one ink wherever it's drawn. None is red, which is kept for shortfalls. */
.ink-0 { --ink: light-dark(#3273b8, #6fa8e3) }
.ink-1 { --ink: light-dark(#d9772b, #eb9a58) }
.ink-2 { --ink: light-dark(#c4558f, #e58bb9) }
.ink-3 { --ink: light-dark(#7a5cb8, #ab92e0) }
.ink-4 { --ink: light-dark(#c79a12, #e3bd45) }
.ink-5 { --ink: light-dark(#4f9147, #82c078) }
.ink-6 { --ink: light-dark(#1e9aa8, #5cc6d2) }
.ink-7 { --ink: light-dark(#8a6244, #c29a7a) }
.ink-8 { --ink: light-dark(#44507f, #94a0d1) }
.ink-9 { --ink: light-dark(#879423, #b8c45a) }
