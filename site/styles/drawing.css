/* A drawing's colors follow the light of the dive, and not the device's light or dark mode. */
.diver, .pictogram {
  --water: linear-gradient(#d3f1f6, #93d3e4);
  --suit: #1d4460;
  --sleeve: #2b5f82;
  --ink: #10293c;
  --face: #c99672;
  --glass: #c4ecf7;
  --hand: #ffe0b8;
  --motion: #cf3a12;
  display: block;
  stroke-linecap: round;
  stroke-linejoin: round;
}
.diver {
  width: 100%;
  aspect-ratio: 1;
  background: var(--water);
  border-radius: var(--radius);
  print-color-adjust: exact;
}

/* On paper a night drawing keeps its torch, and saves the ink of the dark water. */
@media screen {
  .diver.by-night {
    --water: linear-gradient(#0c2038, #050d1b);
    --suit: #1a3753;
    --sleeve: #244a6c;
    --ink: #06111f;
    --face: #5f5560;
    --glass: #4f7f9b;
    --hand: #fff1cf;
    --motion: #ffc24b;
  }
}

.bubbles { stroke: #fff; stroke-width: 9; opacity: .55 }
.by-night .bubbles { opacity: .12 }
.suit { fill: var(--suit) }
.straps { stroke: var(--ink); stroke-width: 8; opacity: .45 }
.face { fill: var(--face) }
.mask { fill: var(--glass); stroke: var(--ink); stroke-width: 3.5 }
.regulator { fill: var(--sleeve); stroke: var(--ink); stroke-width: 3.5 }
.arm, .arm-edge { fill: none; stroke: var(--sleeve); stroke-width: 18 }
.arm-edge { stroke: var(--suit); stroke-width: 22 }
.spot { fill: #ffc24b; fill-opacity: .55; stroke: #ffc24b; stroke-width: 2.5 }
.motion { fill: none; stroke: var(--motion); stroke-width: 4 }
.beam { fill: #ffe9a3; opacity: .27 }
.barrel { fill: #ffc24b }
.grip { fill: var(--face); stroke: var(--ink); stroke-width: 1.5 }

.hand-edge { fill: none; stroke: var(--ink); stroke-width: 9.4 }
.hand-finger, .hand-palm { fill: none; stroke: var(--hand); stroke-width: 6.2 }
.hand-palm { fill: var(--hand) }
.second-hand { --hand: #f6b26b }

/* A hand acts out its movement while the pointer or the keyboard is on its signal. */
@media (prefers-reduced-motion: no-preference) {
  :is(.diver, .signal-card):hover,
  .signal-card:has(:focus-visible),
  .proposal:has(h3 :focus-visible) .day-and-night,
  .editor:has(.tile :focus-visible) .day-and-night {
    .first-hand > g { animation: sway .55s ease-in-out infinite alternate }
    .first-hand > :is(.moves-up, .moves-down) { animation: sway 1s ease-out infinite }
    .first-hand > .moves-circle { animation: orbit 1.1s linear infinite }
  }
}
.moves-up { --from: translateY(10px); --to: translateY(-16px) }
.moves-down { --from: translateY(-12px); --to: translateY(14px) }
.moves-sideways { --from: translateX(-9px); --to: translateX(9px) }
.moves-ripple { --from: translateY(-6px) skewX(12deg); --to: translateY(6px) skewX(-12deg) }
.moves-rock { --from: rotate(-22deg); --to: rotate(22deg) }
.moves-tap { --to: translateX(8px) }
.moves-wiggle { --from: skewX(-10deg); --to: skewX(10deg) }
.moves-open_close { --to: scaleY(.65) }
@keyframes sway { from { transform: var(--from, none) } to { transform: var(--to, none) } }
@keyframes orbit {
  from { transform: rotate(0) translateX(7px) rotate(0) }
  to { transform: rotate(1turn) translateX(7px) rotate(-1turn) }
}
