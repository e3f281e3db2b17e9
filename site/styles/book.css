.signal-grid {
  display: grid;
  grid-template-columns: repeat(auto-fill, minmax(min(11.5rem, 45%), 1fr));
  gap: 1.5rem 1.25rem;
  margin-bottom: 0;
  padding: 0;
  list-style: none;
}
.signal-card { position: relative; margin: 0; overflow-wrap: anywhere; break-inside: avoid }
.signal-card h3 { margin: .6rem 0 .15rem; font-size: 1.05rem }
.signal-card p { margin: 0 0 .15rem; font-size: .85rem; line-height: 1.35 }

/* The name's link covers its whole card. */
.signal-card a { color: inherit; text-decoration: none }
.signal-card a::after { content: ""; position: absolute; inset: 0 }
.signal-card:hover a { color: var(--primary-text) }

.lookup {
  display: grid;
  grid-template-columns: 2fr auto 1fr 1fr 1fr;
  gap: .5rem .75rem;
  align-items: center;
}
.lookup > * { width: 100%; min-width: 0 }
@media (max-width: 48rem) {
  .lookup { grid-template-columns: repeat(3, 1fr); gap: .5rem }
  .lookup > :is(input, span) { grid-column: 1 / -1 }
}

.portrait { display: grid; grid-template-columns: 3fr 2fr; gap: 1.25rem 2.5rem; align-items: start }
.day-and-night { display: grid; grid-template-columns: 1fr 1fr; gap: .75rem }
.day-and-night figure { margin: 0 }
.day-and-night figcaption { margin-top: .35rem; font-size: .85rem; color: var(--muted-foreground) }
.portrait blockquote { margin: 0; padding: 0; font: italic 1.2rem/1.4 var(--font-heading) }
.portrait h2 { margin: 0; font-size: 1.1rem }
.features { display: block; margin: 0 }
.features > div {
  display: flex;
  justify-content: space-between;
  gap: 1rem;
  padding-block: .75rem;
  border-bottom: 1px solid var(--border);
}
.features dd { margin: 0; font-weight: 600 }
@media (max-width: 48rem) {
  .portrait { grid-template-columns: 1fr }
}
