.pair-grid {
  display: grid;
  grid-template-columns: repeat(auto-fill, minmax(min(21rem, 100%), 1fr));
  gap: 1rem;
  padding: 0;
  list-style: none;
}
.pair {
  display: flex;
  flex-wrap: wrap;
  gap: .6rem;
  align-content: start;
  align-items: center;
  justify-content: space-between;
  margin: 0;
  padding: .9rem;
}
.pair > * { margin: 0 }
.pair > h3 { font-size: .875rem; line-height: 1.5rem }
.pair > div { display: grid; grid-template-columns: 1fr 1fr; gap: .75rem; width: 100% }
.pair h4 { margin: .5rem 0 .2rem }
.pair.identical { border-color: var(--destructive) }
.pair.identical > h3 { color: var(--destructive) }
.signal-card > .badge.danger {
  position: absolute;
  top: .4rem;
  left: .4rem;
  color: #fff;
  background: #c2261b;
}
.badge:is(.night, .night-form) { color: #ffe9a3; background: #14304f }
.signal-card > .night-form { margin-bottom: .25rem }
