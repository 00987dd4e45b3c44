@import "stet/look";

@palette { color: #c8401e; gray: warm; buttons: ink }

/* The page is ink on newsprint. Its one accent color is for doubts. */
:root {
  --radius: 3px;
  --font-heading: "Iowan Old Style", Charter, Georgia, "Liberation Serif", serif;
  --font-sans: "Helvetica Neue", Helvetica, Arial, "Liberation Sans", sans-serif;
  --background: light-dark(#fdfcf9, #171614);
  --soft-ink: light-dark(#5f5b55, #b0aba2);
  --faint-ink: light-dark(#8f8a82, #827d75);
  --range-wash: light-dark(#f2f0ea, #252320);
  --accent-ink: light-dark(#c23a18, #ff8a63);
  --accent-wash: light-dark(#fbe9e1, #37211a);
}

.page { max-width: 88rem; margin-inline: auto; padding: 0 clamp(1rem, 3vw, 2.5rem) 3rem }

.masthead { display: flex; align-items: center; gap: 0.5rem; padding-block: 0.75rem; border-bottom: 3px double var(--foreground) }
.masthead .name { margin-inline-end: auto; font: 700 clamp(1rem, 4vw, 1.2rem) / 1.1 var(--font-heading) }
.masthead button { flex: none }

.headline { padding-block: 1.4rem 1.1rem }
.headline h1 { font: 700 clamp(1.6rem, 3.1vw, 2.5rem) / 1.12 var(--font-heading); letter-spacing: -0.015em }
.headline p { margin-top: 0.45rem; max-width: none; color: var(--soft-ink) }

.findings > section { padding-block: 0.6rem 1.5rem; border-top: 1px solid var(--foreground) }
.findings header { display: flex; flex-wrap: wrap; align-items: center; justify-content: space-between; gap: 0.5rem; min-height: 2rem }
h2 { margin: 0; font: 700 1.2rem var(--font-heading) }
.hint { margin-block: 0.2rem 0.6rem; max-width: none; color: var(--soft-ink); font-size: 0.82rem }

.limit { display: inline-flex; align-items: baseline; gap: 0.35rem; font-weight: 400 }
.limit input { width: 3.8rem; text-align: end }
.limit input:invalid { border-color: var(--accent-ink) }

.entries { margin: 0; padding: 0; list-style: none }
.entries > li { display: grid; align-items: center; gap: 0.4rem 0.7rem; padding: 0.5rem 0.3rem; border-top: 1px solid var(--border) }
.entries > .chosen { background: var(--range-wash) }
.subject:hover strong { text-decoration: underline }
.subject { display: grid; gap: 0; justify-content: start; text-align: start }
.subject small { color: var(--soft-ink) }

dialog.roomy { width: min(50rem, 100vw - 1.5rem); max-width: none }
textarea.data { field-sizing: fixed; width: 100%; height: min(16rem, 35dvh); font: 0.8rem / 1.5 ui-monospace, "Liberation Mono", monospace; white-space: pre; text-overflow: clip }
dialog .stack > .hint { margin-block: -0.5rem 0 }

/* On a wide screen, the map stays in view while the rows scroll past it. */
@media screen and (min-width: 62rem) {
  main { display: grid; grid-template-columns: minmax(0, 5fr) minmax(0, 6fr); column-gap: 2.5rem; align-items: start }
  .headline { grid-column: 1 / -1 }
  .graphic { grid-area: 2 / 2; position: sticky; top: 0; max-height: 100dvh; overflow-y: auto }
}
