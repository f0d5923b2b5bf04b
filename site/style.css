@import "stet/look";

/* The build works out the page's colors from this one. `stet doc PAGE-PARTS.look` has the other settings, and the classes. */
@palette { color: #24508f }

.sign-in { width: 100%; max-width: 24rem; margin-inline: auto }
.signed-out { visibility: hidden }
.sign-in-again { width: 26rem; border: 0; background: none; box-shadow: none }
.sign-in-again[open] { display: grid; gap: 1rem }
.sign-in-again > .row { order: -1 }
.sign-in-again::backdrop { background: var(--background) }

/* Each department has a hue, in an order that keeps neighbors far apart. */
.color-0 { --hue: 255 }
.color-1 { --hue: 60 }
.color-2 { --hue: 165 }
.color-3 { --hue: 330 }
.color-4 { --hue: 210 }
.color-5 { --hue: 100 }
.color-6 { --hue: 295 }
.color-7 { --hue: 25 }
.color-8 { --hue: 135 }
.color-9 { --hue: 355 }
[class*=color-] {
  --mark: light-dark(oklch(0.71 0.115 var(--hue)), oklch(0.7 0.12 var(--hue)));
  --wash: light-dark(oklch(0.93 0.035 var(--hue)), oklch(0.31 0.04 var(--hue)));
  --hatching: repeating-linear-gradient(135deg, var(--mark) 0 1.5px, var(--wash) 1.5px 5px);
}

.department::before {
  content: "";
  display: inline-block;
  width: 0.625em;
  height: 0.625em;
  margin-inline-end: 0.5em;
  border-radius: 0.2em;
  background: var(--mark);
  print-color-adjust: exact;
}

.shell nav .badge { padding-block: 0; background: var(--primary); color: var(--primary-foreground) }
.budget-menu > span { max-width: 10rem; overflow: hidden; text-overflow: ellipsis; white-space: nowrap }

/* A head has a link for each of their departments. */
.shell nav { min-width: 0; overflow-x: auto; scrollbar-width: thin }
.shell nav a { outline-offset: -2px }
.shell .brand { flex: none }

.stats { margin-block-end: 1.75rem }

/* A figure of nine digits has to fit in half of a phone's width. */
@media (max-width: 36rem) {
  .stats dt + dd { font-size: 1.375rem }
}

h1 .badge { vertical-align: middle; letter-spacing: normal }

.level {
  color: var(--muted-foreground);
  font-size: 0.75rem;
  font-weight: 600;
  letter-spacing: 0.04em;
}

.with-aside { display: grid; grid-template-columns: minmax(0, 1fr); gap: 2rem; align-items: start }

@media screen and (min-width: 60rem) {
  .with-aside:has(> aside > *) { grid-template-columns: minmax(0, 1fr) 21rem }
}

/* People type long links and names, with no space to break a line at. */
main { overflow-wrap: break-word }
.alert, hgroup { overflow-wrap: anywhere }
