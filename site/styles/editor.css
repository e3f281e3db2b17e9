form.editor {
  display: grid;
  grid-template-columns: minmax(0, 1fr) 24rem;
  grid-template-rows: auto 1fr;
  gap: 1.25rem 2.5rem;
  align-items: start;
  max-width: none;
}
.editor > * { grid-column: 1 }
.editor > .preview {
  grid-area: 1 / 2 / span 2;
  position: sticky;
  top: 4.5rem;
  display: grid;
  gap: .9rem;
}

/* The form's end may be far below its button, so a refusal stays in sight. */
.editor > .form-error {
  position: sticky;
  bottom: calc(var(--look-bars) - 2.25rem); /* 1rem above the bottom bar, if there is one */
  padding: .75rem;
  border: 1px solid;
  border-radius: var(--radius);
  background: var(--background);
}

/* Whatever takes the focus is scrolled clear of the bars, the refusal and any pinned drawings. */
html:has(.editor) { scroll-padding-block: 3.5rem 4rem }
html:has(.editor > .form-error) { scroll-padding-bottom: min(11rem, 100dvh - 10rem) }

.tiles { min-width: 0; margin: 0; padding: 0; border: 0 }
.tiles > div {
  display: grid;
  grid-template-columns: repeat(auto-fill, minmax(4.6rem, 1fr));
  gap: .4rem;
}
label.tile {
  position: relative;
  display: flex;
  flex-direction: column;
  align-items: center;
  gap: .25rem;
  width: auto;
  padding: .4rem .2rem;
  border: 1px solid var(--border);
  border-radius: var(--radius);
  font-size: .75rem;
  font-weight: 400;
  line-height: 1.15;
  text-align: center;
  cursor: pointer;
}
label.tile:hover { border-color: var(--primary) }
label.tile:has(:checked) {
  border-color: var(--primary);
  box-shadow: 0 0 0 1px var(--primary);
  background: color-mix(in oklab, var(--primary) 14%, transparent);
}
label.tile:has(:focus-visible) { outline: 2px solid var(--ring); outline-offset: 2px }
.tile input {
  position: absolute;
  inset: 0;
  width: 100%;
  height: 100%;
  margin: 0;
  opacity: 0;
  cursor: inherit;
}
.pictogram {
  width: 3.2rem;
  height: 3rem;
  --suit: light-dark(#1d4460, #4a7a9c);
  --motion: light-dark(#cf3a12, #ffc24b);
}
.pictogram .spot { fill: #ff9f1c; fill-opacity: 1 }

.proposal-check > * { margin: 0 }
.proposal-check ul { max-height: 15rem; overflow-y: auto; padding: 0; list-style: none }
.proposal-check li {
  display: grid;
  grid-template-columns: 3.25rem 1fr auto;
  gap: .75rem;
  align-items: center;
  margin: .5rem 0 0;
}
.proposal-check .clear { margin-top: .5rem; font-size: .85rem }
.proposal-check small { display: block; color: var(--muted-foreground) }
.suggestions { display: flex; flex-wrap: wrap; gap: .35rem }
.suggestions p { width: 100%; margin: 0; font-size: .85rem }

/* On a phone the drawings come above the lists, and the rest of the preview follows them. */
@media (max-width: 56rem) {
  form.editor { display: flex; flex-direction: column; align-items: stretch }
  .editor > .preview { display: contents }
  .editor > :is(:first-child, .naming) { order: -2 }
  .preview > .day-and-night {
    order: -1;
    top: 3.25rem;
    z-index: 1;
    grid-template-columns: 8rem 8rem;
    justify-content: center;
    padding-block: .5rem;
    background: var(--background);
  }
}

/* They're only pinned if that leaves room for a row of choices, which a refusal takes some of. */
@media (max-width: 56rem) and (min-height: 28rem) {
  .editor:not(:has(> .form-error)) .day-and-night { position: sticky }
  html:has(.editor):not(:has(.editor > .form-error)) { scroll-padding-top: 15.75rem }
}
@media (max-width: 56rem) and (min-height: 35rem) {
  .editor .day-and-night { position: sticky }
  html:has(.editor) { scroll-padding-top: 15.75rem }
}
