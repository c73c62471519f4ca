.panel, .listings {
  display: grid;
  grid-template-columns: minmax(0, 1fr);
  gap: 10px;

  p { margin: 0 }
}

.listings { margin: 0; padding: 0 }

.gap-name { color: light-dark(var(--gap), #d3a5f7); font-weight: 700; white-space: nowrap }

.flagged { color: light-dark(#b9231f, #ff9a92) }
.may-flood { color: light-dark(#8a4b00, #f5c169) }
.tally .may-flood { white-space: nowrap }
.short-walls { font-size: 12.5px; overflow-wrap: anywhere }
.agreed { color: light-dark(#1d7040, #7fd8a2) }

/* Its height is the same whatever is selected, so that the table doesn't jump. */
.inspector {
  display: grid;
  align-content: center;
  gap: 6px;
  min-height: 112px;
  padding: 8px 12px;
  border-radius: 8px;
  outline: none;
  background: var(--card);
  box-shadow: 0 0 0 1px var(--border);

  h2 { display: flex; align-items: center; gap: 6px; margin: 0; font: 700 15px/1.3 var(--font-sans) }
  p:not(.flagged) { color: var(--muted-foreground) }
  .fields + p { font-size: 12.5px }
  .unfinished { display: flex; align-items: center; justify-content: space-between; gap: 8px; font-size: 12.5px }
  .unfinished button { flex: none }

  .fields {
    display: flex;
    align-items: end;
    gap: 8px;

    label { flex: 2; min-width: 0; gap: 2px; font-size: 12.5px }
    .main { flex: 3.4 }
    :is(input, select) { width: 100%; min-width: 0 }
  }
}

.listing {
  max-height: max(200px, 100dvh - 520px);
  margin: 0;
  padding: 0;
  border-radius: 6px;
  box-shadow: 0 0 0 1px var(--border);

  table { width: 100%; min-width: 0 !important; table-layout: auto }
  :is(col, th) { width: auto !important; min-width: 0 !important }
  :is(td, th) { height: auto; padding: 5px 8px; white-space: nowrap }
  &.spots { max-height: max(300px, 100dvh - 250px) }
  &.houses .row-link { display: flex; align-items: center; gap: 7px }
  .may-flood { font-size: 12.5px; font-weight: 600; white-space: normal }
  .aside { color: var(--muted-foreground); font-size: 12.5px; white-space: normal }
  :is(.may-flood, .aside) span { white-space: nowrap }
  .wall-name { overflow-wrap: anywhere }

  /* Notes hang below the figures, with a rule between them, so that none reads on into the next. */
  &:has(.aside) {
    :is(td, th) { padding-inline: 4px 2px }
    td { vertical-align: top }
    :is(td, th):nth-last-child(2) { padding-right: 9px }
    :is(td, th):last-child { padding-left: 9px; border-left: 1px solid var(--input) }
    th:last-child { padding-right: 0 }
    th:last-child button { margin-right: 0; padding-right: 0 }
  }
}

.story {
  display: grid;
  justify-items: start;
  gap: 8px;
}

.section {
  width: 100%;
  height: auto;
  border-radius: 6px;
  background: var(--paper);
  box-shadow: 0 0 0 1px #0002;

  text { fill: var(--gap); font-size: 11px; font-weight: 700 }
  .sea { fill: #74bce2 }
  .land { fill: #e3d3a2; stroke: var(--contour); stroke-width: 1.3; stroke-linejoin: round }
  .rampart { stroke: var(--wall); stroke-width: 4 }
  .threshold { stroke: var(--gap); stroke-dasharray: 3 3 }
  .home { fill: #dd8a4e; stroke: var(--ink); stroke-linejoin: round }
  .home.wet { fill: var(--deep-water) }
  .saddle { fill: var(--gap); stroke: var(--gap) }
  .saddle text { fill: #fff; stroke: none; text-anchor: middle; dominant-baseline: central }
}
