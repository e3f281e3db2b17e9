form.editor {
  display: grid;
  grid-template-columns: minmax(0, 1fr) 24rem;
  grid-template-rows: auto 1fr;
  gap: 1.25rem 2.5rem;
  align-items: start;
  max-width: none;
}
.editor > * { grid-column: 1 }
.editor > .preview { grid-area: 1 / 2 / span 2; display: grid; gap: .9rem }

.tiles { min-width: 0; margin: 0; padding: 0; border: 0 }
.tiles > div {
  display: grid;
  grid-template-columns: repeat(auto-fill, minmax(4.6rem, 1fr));
  gap: .4rem;
}
label.tile {
  position: relative;
  display: flex;
  flex-direction: column;
  align-items: center;
  gap: .25rem;
  width: auto;
  padding: .4rem .2rem;
  border: 1px solid var(--border);
  border-radius: var(--radius);
  font-size: .75rem;
  font-weight: 400;
  line-height: 1.15;
  text-align: center;
  cursor: pointer;
}
label.tile:hover { border-color: var(--primary) }
label.tile:has(:checked) {
  border-color: var(--primary);
  box-shadow: 0 0 0 1px var(--primary);
  background: color-mix(in oklab, var(--primary) 14%, transparent);
}
label.tile:has(:focus-visible) { outline: 2px solid var(--ring); outline-offset: 2px }
.tile input {
  position: absolute;
  inset: 0;
  width: 100%;
  height: 100%;
  margin: 0;
  opacity: 0;
  cursor: inherit;
}
.pictogram {
  width: 3.2rem;
  height: 3rem;
  --suit: light-dark(#1d4460, #4a7a9c);
  --motion: light-dark(#cf3a12, #ffc24b);
}
.pictogram .spot { fill: #ff9f1c; fill-opacity: 1 }

.proposal-check > * { margin: 0 }
.proposal-check ul { max-height: 15rem; overflow-y: auto; padding: 0; list-style: none }
.proposal-check li {
  display: grid;
  grid-template-columns: 3.25rem 1fr auto;
  gap: .75rem;
  align-items: center;
  margin: .5rem 0 0;
}
.proposal-check .clear { margin-top: .5rem; font-size: .85rem }
.proposal-check small { display: block; color: var(--muted-foreground) }
.suggestions { display: flex; flex-wrap: wrap; gap: .35rem }
.suggestions p { width: 100%; margin: 0; font-size: .85rem }

/* Pinning. The preview and a refusal stay in sight while the lists scroll, and whatever takes the
   focus is scrolled clear of them. src/small_windows.tests fails if these sizes leave it hidden. */
html:has(.editor) {
  /* Stet's look sets these two. */
  --header-height: 3.25rem;
  --bottom-bar-height: 3.5rem;

  /* The drawings on a phone. They're square, and a caption takes two lines with "Night form". */
  --drawing-size: 8rem;
  --drawing-padding: .5rem;
  --caption-room: 3.25rem;
  --drawings-height: calc(var(--drawing-size) + 2 * var(--drawing-padding) + var(--caption-room));

  --refusal-gap: 1rem; /* between a refusal and the bottom bar, or the window's edge */
  --refusal-room: 6rem; /* for three lines in their box */
  --row-room: 6.5rem; /* for one row of choices */

  /* The queries at the end change these two, where they pin the drawings. */
  --drawings-position: static;
  --pinned-height: 0rem;

  /* What the focus keeps clear of, with a little to spare. */
  --covered-by-header: calc(var(--header-height) + .25rem);
  --covered-above: calc(var(--covered-by-header) + var(--pinned-height));
  --covered-below: calc(var(--bottom-bar-height) + .5rem);
  scroll-padding-block: var(--covered-above) var(--covered-below);
}

/* A refusal covers more, but in a very low window a row of choices under the header comes first. */
html:has(.editor > .form-error) {
  scroll-padding-bottom: min(
    var(--covered-below) + var(--refusal-gap) + var(--refusal-room),
    100dvh - var(--covered-by-header) - var(--row-room)
  );
}

.editor > .preview { position: sticky; top: calc(var(--header-height) + 1.25rem) }

/* The form's end may be far below its button. --look-bars is the header and any bottom bar. */
.editor > .form-error {
  position: sticky;
  bottom: calc(var(--look-bars) - var(--header-height) + var(--refusal-gap));
  padding: .75rem;
  border: 1px solid;
  border-radius: var(--radius);
  background: var(--background);
}

/* On a phone the drawings come above the lists, and the rest of the preview follows them. */
@media (max-width: 56rem) {
  form.editor { display: flex; flex-direction: column; align-items: stretch }
  .editor > .preview { display: contents }
  .editor > :is(:first-child, .naming) { order: -2 }
  .preview > .day-and-night {
    order: -1;
    position: var(--drawings-position);
    top: var(--header-height);
    z-index: 1;
    grid-template-columns: repeat(2, var(--drawing-size));
    justify-content: center;
    padding-block: var(--drawing-padding);
    background: var(--background);
  }

  /* They're only pinned if that leaves room for a row of choices. A query can't read a variable, so
     change these heights with the sizes above. The first holds --covered-above, --row-room and
     --covered-below, with some to spare. The second adds --refusal-gap and --refusal-room. */
  @media (min-height: 28rem) {
    html:has(.editor):not(:has(.editor > .form-error)) {
      --drawings-position: sticky;
      --pinned-height: var(--drawings-height);
    }
  }
  @media (min-height: 35rem) {
    html:has(.editor) { --drawings-position: sticky; --pinned-height: var(--drawings-height) }
  }
}
