.dive-notes { font-size: 1.1rem; white-space: pre-line; overflow-wrap: anywhere }
.retired-creatures { display: grid; gap: .35rem; padding: 0 .875rem; list-style: none }
.retired-creatures li {
  display: flex;
  flex-wrap: wrap;
  gap: 0 .6rem;
  align-items: center;
  margin: 0;
  overflow-wrap: anywhere;
}
.retired-creatures a { font-weight: 600 }
.pair-notes {
  display: grid;
  grid-template-columns: repeat(auto-fill, minmax(min(20rem, 100%), 1fr));
  gap: .7rem 1.25rem;
  padding: 0;
  list-style: none;
}
.pair-notes li {
  margin: 0;
  padding-inline-start: .7rem;
  border-inline-start: 3px solid #f0a81d;
  break-inside: avoid;
}
.pair-notes li.identical { border-color: var(--destructive); color: var(--destructive) }
.pair-notes small { display: block }
.signal-card :is(.same-as, .two-handed) { font-weight: 600 }
.signal-card .same-as { color: var(--destructive) }

form.briefing-editor {
  display: grid;
  grid-template-columns: 1fr 2fr;
  gap: 1.5rem 2.5rem;
  align-items: start;
  max-width: none;
}
.briefing-editor > :not(.stack) { grid-column: 1 / -1 }
.briefing-editor > footer { justify-content: start }
.briefing-editor > .creatures { --gap: .45rem }
.briefing-editor h2 { margin-top: 1rem }
.lineup { display: grid; grid-template-columns: repeat(auto-fill, minmax(6.5rem, 1fr)); gap: .6rem }
.lineup > li { position: relative; display: block; padding: .3rem }
.lineup .night-form { display: flex; width: fit-content; margin-top: .25rem }
.lineup > li > button { position: absolute; top: .2rem; left: .2rem; color: #7fa6bd }
/* With no drawing above it, a retired creature's name would be under the handle. */
.lineup > li:not(:has(.diver)) { padding-top: 2rem }
@media (max-width: 48rem) {
  form.briefing-editor { grid-template-columns: minmax(0, 1fr) }
}

/* A typical sheet fits on one side of paper. */
@media print {
  .screen-only, .shell > header { display: none }
  main.flow { gap: .5rem }
  main.flow > section { margin-top: .3rem; padding-top: .4rem }
  .signal-grid { grid-template-columns: repeat(6, 1fr); gap: .5rem }
  .signal-card h3 { margin-top: .25rem; font-size: .8rem }
  .signal-card p, .pair-notes { font-size: .68rem }
  .badge.night-form { padding: 0; color: inherit; background: none; font-size: .68rem; font-weight: 600 }
  .pair-notes { grid-template-columns: repeat(3, 1fr); gap: .4rem }
  .pair-notes small { font-size: inherit }
  .sheet-safety { break-inside: avoid }
  .sheet-safety .signal-grid { grid-template-columns: repeat(3, 1fr) }
  .sheet-safety .signal-card {
    display: grid;
    grid-template: auto auto 1fr / 4.5rem 1fr;
    column-gap: .5rem;
  }
  .sheet-safety .signal-card:has(.same-as) { grid-template-rows: auto auto auto 1fr }
  .sheet-safety .diver { grid-row: 1 / -1 }
}
