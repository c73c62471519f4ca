/* The map is a sheet of paper, so it keeps its colors in dark mode. */
:root {
  --ink: #2f2a22;
  --paper: #fbf7e8;
  --contour: #94582a;
  --water: #2f8fc4;
  --deep-water: #14587f;
  --flag: #cf2f2a;
  --gap: #7a35b0;
  --wall: #343b43;
}

.sheet {
  position: relative;
  aspect-ratio: 3 / 2;
  overflow: hidden;
  border-radius: 8px;
  background: var(--paper);
  box-shadow: 0 0 0 1px #0003, 0 2px 10px #0002;
}

#terrain, #map {
  position: absolute;
  width: 100%;
  max-width: none;
  height: auto;
}

#terrain.blocky { image-rendering: pixelated }

.scale-bar, .readout {
  position: absolute;
  bottom: 8px;
  font-size: 12px;
  pointer-events: none;
}

.scale-bar {
  left: 10px;
  border-bottom: 2px solid;
  color: #0b2c40;
  font-weight: 600;
  text-align: center;
  white-space: nowrap;
}

.readout {
  left: 50%;
  margin: 0;
  padding: 2px 10px;
  translate: -50%;
  border-radius: 1em;
  background: #fbf7e8e6;
  color: var(--ink);
  font-variant-numeric: tabular-nums;
  white-space: nowrap;

  span { opacity: 0.75 }
}

.key {
  display: flex;
  flex-wrap: wrap;
  gap: 4px 18px;
  margin: 0;
  padding: 0;
  color: var(--muted-foreground);
  font-size: 12.5px;

  li { display: flex; align-items: center; gap: 6px; margin: 0 }
  .swatch { width: 22px; height: 14px; border-radius: 3px; background: #d5e3b8 }
  .flooded { background: #5fa9d0 }
  .hatched { background: repeating-linear-gradient(135deg, #14587f66 0 1px, #0000 1px 4px) #c4d8ac }
  .dotted { background: radial-gradient(circle, var(--gap) 1.5px, #0000 2px) 1px 50% / 7px 7px repeat-x var(--paper) }

  .ticked {
    background:
      linear-gradient(var(--contour) 0 0) 0 4px / 100% 1.5px no-repeat,
      repeating-linear-gradient(90deg, #0000 0 3px, var(--contour) 3px 4px, #0000 4px 7px) 0 4px / 100% 6px no-repeat #d5e3b8;
  }

  .walled {
    background:
      repeating-linear-gradient(90deg, #0000 0 2px, #e8ebee 2px 5px, #0000 5px 7px) 0 50% / 100% 1.5px no-repeat,
      linear-gradient(var(--wall) 0 0) 0 50% / 100% 5px no-repeat #d5e3b8;
  }

  .pin {
    width: 16px;
    height: 16px;
    border-radius: 50%;
    background: var(--gap);
    color: #fff;
    font: 700 10px/16px var(--font-sans);
    text-align: center;
  }
}

#map {
  fill: none;
  stroke-linecap: round;
  stroke-linejoin: round;
  user-select: none;
  touch-action: none;
  outline-offset: -2px;

  &.adding { cursor: crosshair }
  &.can-grab { cursor: grab }
  &.dragging { cursor: grabbing }

  * { vector-effect: non-scaling-stroke }
  .mark { scale: calc(var(--mark-size, 1) / var(--zoom)) }
  .grid { stroke: #2f2a2224; stroke-width: 0.6px }

  text {
    fill: var(--ink);
    stroke: #fbf7e8d9;
    stroke-width: 3px;
    paint-order: stroke;
    font-size: 7.5px;
    dominant-baseline: central;
  }

  .streets .verge { stroke: #6b5d4540; stroke-width: 6px }
  .streets text { fill: #6b5d45; font-size: 6.2px; letter-spacing: 0.04em; text-anchor: middle }
  .streets .paving { stroke: #fffdf6c0; stroke-width: 4px }

  #hatch path { stroke: var(--deep-water); stroke-opacity: 0.3; stroke-width: 0.7; vector-effect: none }
  .cut-off, .water, .deeper { fill-rule: evenodd }
  .cut-off { fill: url(#hatch) }
  .water { fill: #6cc0eab8; stroke: #f2fbff; stroke-width: 1.5px }
  .deeper { fill: #1a6fb026 }

  .contour {
    color: var(--contour);

    &.shore { color: #3d6a72 }
    path { stroke: currentColor; stroke-width: 1.5px }
    &.selected { color: #5a2a06 }
    &.selected .line { stroke-width: 2.8px }
    .ticks { stroke-width: 1px }
    text { fill: currentColor; font-style: italic; font-weight: 600; text-anchor: middle }
  }

  .wall {
    .glow { stroke: #ff9d1f; stroke-width: 11px; opacity: 0.55 }
    .masonry { stroke: var(--wall); stroke-width: 4.5px }
    .joints { stroke: #e8ebee; stroke-width: 1.3px; stroke-dasharray: 3 4; stroke-linecap: butt }
    text { fill: var(--wall); font-weight: 700; text-anchor: middle }
  }

  .next-piece { stroke: var(--wall); stroke-width: 2.5px; stroke-dasharray: 2 5 }
  .post { fill: #fff; stroke: var(--wall); stroke-width: 2px }

  .route-edge { stroke: #fffc; stroke-width: 5px }
  .route { stroke: var(--gap); stroke-width: 2.5px; stroke-dasharray: 1 6 }

  .gap {
    path { fill: #fff; stroke: var(--gap); stroke-width: 2px }
    text { fill: var(--gap); stroke: none; font-size: 8px; font-weight: 700; text-anchor: middle }
    &.topped path { fill: var(--gap); stroke: #fff; stroke-width: 1px }
    &.topped text { fill: #fff }
  }

  .leader { stroke: var(--flag); stroke-width: 1.5px; stroke-dasharray: 3 3 }

  .stroke { stroke: #5a2a06; stroke-width: 2.5px; stroke-dasharray: 6 5 }

  .cursor { stroke: var(--ink); stroke-width: 2px }
  &:not(:focus-visible) .cursor { display: none }

  .grip {
    .stretch { stroke: #ff9d1f; stroke-width: 7px; opacity: 0.55 }
    circle { fill: #fff; stroke: #5a2a06; stroke-width: 2px }
    &.held-back circle { fill: var(--flag); stroke: #fff }
  }

  .selected .halo { fill: #ff9d1f70; stroke: #fff }

  .spot {
    .dot { fill: var(--ink); stroke: var(--paper) }
    .flag { fill: var(--flag); stroke: var(--flag); stroke-width: 1.5px }
    &.flagged :is(.dot, text) { fill: var(--flag); font-weight: 700 }
  }

  .house {
    path { stroke: var(--ink); stroke-width: 1.2px }
    .walls { fill: #fff }
    .roof { fill: #dd8a4e }
    &.wet .walls { fill: var(--water) }
    &.wet .roof { fill: var(--deep-water) }
    &.wet text { fill: #0c3d5a }
    text { font-size: 8px; font-weight: 700; text-anchor: middle }
  }
}
