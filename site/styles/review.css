.proposal {
  display: grid;
  grid-template-columns: 18rem minmax(0, 1fr) 20rem;
  gap: 1rem 1.5rem;
  align-items: start;
  overflow-wrap: anywhere;
}
.proposal > * { margin: 0; --gap: .6rem }
.proposal h3 { display: inline; margin-inline-end: .5rem; font-size: 1.15rem }
.proposal h3 a { color: inherit; text-decoration: none }
.proposal small { display: block }
.proposal .row { --gap: .25rem }
.changes { margin: 0; padding: 0; list-style: none }
@media (max-width: 68rem) {
  .proposal { grid-template-columns: repeat(auto-fit, minmax(min(18rem, 100%), 1fr)) }
}

/* The button sits above the link that covers its card. */
.old-gestures button { position: relative; margin-top: .35rem }

.history { padding: 0; list-style: none; overflow-wrap: anywhere }
.history li {
  display: flex;
  gap: .9rem;
  align-items: center;
  margin-block: .6rem;
}
.history .diver { flex: none; width: 3.5rem }
.history p { margin: 0 }
.history small { display: block }
