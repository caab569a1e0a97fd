.map { overflow-x: auto; border-radius: var(--radius); }
svg { display: block; width: 100%; user-select: none; }
text { text-anchor: middle; }

.sand { fill: light-dark(#f4e2b8, #4b4230); }
.sea, .stretch rect { fill: light-dark(#177f9f, #10556d); }
.stretch rect { transition: fill 0.2s; }
.stretch.more_watchers rect { fill: light-dark(#0e6b8c, #0b455c); }
.stretch.gap rect { fill: var(--unwatched); }
.stretch line { stroke: #ffffff59; stroke-dasharray: 2 5; }
.stretch-name { fill: white; font-size: 13px; font-weight: 700; }
.stretch-cover { fill: white; font-size: 11px; }
.foam { fill: light-dark(#fffdf6, #9fbcc2); }
.sight { fill: url(#beam); shape-rendering: crispEdges; }

.trail {
  fill: none;
  stroke: light-dark(#c4a463, #8c7b55);
  stroke-width: 2.5;
  stroke-dasharray: 1 7;
  stroke-linecap: round;
}

.shadow { fill: #0000001f; }
.legs { fill: none; stroke: light-dark(#8a6a3c, #cdb488); stroke-width: 3; stroke-linecap: round; }
.deck { fill: white; stroke: #8a6a3c; stroke-width: 1.5; }
.tower-name { fill: light-dark(#4a3713, #f1e4c4); font-size: 13px; font-weight: 700; }
.vacancy { fill: light-dark(#b3180f, #ff9d96); font-size: 13px; font-weight: 700; }
.is-closed { opacity: 0.55; }
.is-closed .vacancy { fill: var(--foreground); }

.station rect { fill: white; stroke: #8a6a3c; stroke-width: 1.5; }
.station path { fill: #0b6586; }
.station text { fill: #4a3713; font-size: 12px; font-weight: 700; }

/* A guard's name is filled in only while they're watching. */
.figure { --kit: #d22b20; --ink: white; cursor: pointer; }
.figure:hover rect { stroke: var(--foreground); }
.figure.is-rookie { --kit: #f7c51e; --ink: #3d2c00; }
.figure rect { fill: white; stroke: var(--kit); stroke-width: 2; }
.figure.is-on-duty rect { fill: var(--kit); }
.head { fill: #c98f63; }
.cap { fill: var(--kit); }
.guard-name { fill: #3d2c00; font-size: 12px; font-weight: 700; }
.is-on-duty .guard-name { fill: var(--ink); }
.halo { fill: #8b5cf640; stroke: #6d35c9; stroke-width: 2.5; }
.alone {
  fill: white;
  stroke: #6d35c9;
  stroke-width: 6;
  stroke-linejoin: round;
  paint-order: stroke;
  font-size: 13px;
  font-weight: 700;
}
