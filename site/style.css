@import "stet/look";
@import "./map.css";
@import "./panel.css";

@palette { color: #17698a; gray: warm }

:root {
  --font-size: 14px;
  --font-heading: "Iowan Old Style", Palatino, "Palatino Linotype", Georgia, "Liberation Serif", serif;
}

:root, body { background: light-dark(#f7f4ec, #171a1c) }

.app {
  max-width: 1800px;
  margin-inline: auto;
  padding: 0 16px 16px;
}

.top {
  display: flex;
  align-items: center;
  gap: 4px;
  min-height: 52px;

  .title {
    width: 14em;
    margin: 0 auto 0 12px;
    background: none;
    box-shadow: none;
    color: var(--muted-foreground);
    font: italic 18px var(--font-heading);

    &:not(:hover, :focus) { border-color: transparent }
  }
}

h1 {
  display: flex;
  align-items: center;
  gap: 8px;
  margin: 0;
  font-size: 21px;

  svg { color: var(--primary-text) }
}

/* The map is as large as the window's height allows, and the panel gets the rest. */
main {
  display: grid;
  grid-template-columns: minmax(0, max(560px, (100dvh - 200px) * 1.5)) minmax(384px, 1fr);
  align-items: start;
  gap: 16px;
}

.drawing {
  display: grid;
  grid-template-columns: minmax(0, 1fr);
  gap: 8px;
}

.tools {
  display: flex;
  flex-wrap: wrap;
  align-items: center;
  gap: 6px 20px;

  label { display: flex; align-items: center; gap: 8px; color: var(--muted-foreground) }
  .reach input { width: 100px }
}

.tide {
  display: flex;
  align-items: center;
  gap: 8px 20px;

  > button { flex: none; width: 10.5em }
}

.gauge {
  flex: 1;
  min-width: 0;

  input { display: block; width: 100%; margin: 0; accent-color: var(--water) }
}

/* The margins make up for the slider's thumb, whose middle never gets to the ends. */
.house-ticks, .scale {
  position: relative;
  height: 14px;
  margin-inline: 8px;

  span { position: absolute; translate: -50%; white-space: nowrap }
}

.house-icon {
  display: inline-block;
  flex: none;
  width: 12px;
  height: 13px;
  background: #dd8a4e;
  clip-path: polygon(50% 0, 100% 50%, 85% 50%, 85% 100%, 15% 100%, 15% 50%, 0 50%);

  &.wet { background: var(--water) }
}

.scale { color: var(--muted-foreground); font-size: 11px }

.level {
  display: grid;
  min-width: 6.2em;
  margin: 0;
  line-height: 1.15;
  text-align: end;

  small { color: var(--muted-foreground) }
  strong { font-size: 24px; font-variant-numeric: tabular-nums; white-space: nowrap }
}

/* A question can name walls, whose names may have no spaces. */
dialog p { overflow-wrap: anywhere }

dialog.help {
  width: min(720px, 100vw - 24px);
  max-width: none;

  header { display: flex; align-items: center; justify-content: space-between }
  h2, h3, p { margin: 0 }
  h3 { margin-top: 14px; font-size: 16px }
  p { margin-top: 6px }
}

@media (max-width: 960px) {
  main { grid-template-columns: minmax(0, 1fr) }
  .listing { max-height: 60dvh }
}

@media (max-width: 760px) {
  .top {
    flex-wrap: wrap;
    gap: 0;
    padding-block: 8px 4px;

    h1 { width: 100%; font-size: 19px }
    .title { flex: 1; width: 3em; margin: 0; padding-inline: 2px; font-size: 16px }
    button { padding-inline: 7px }
  }
}

/* On a phone the marks are drawn larger, and the map leaves out what wouldn't be legible. */
@media (max-width: 600px) {
  .app { padding-inline: 8px }
  .sheet { --mark-size: 1.75 }
  .sheet:not(.zoomed) :is(.streets, .spot:not(.flagged, .selected), .house:not(.selected)) text { display: none }
  .readout span { display: none }

  .tools .segmented {
    width: 100%;

    button { flex: 1 1 auto; padding-inline: 3px; font-size: 13px }
    svg { display: none }
  }

  .tide {
    flex-wrap: wrap;
    justify-content: space-between;

    .gauge { flex-basis: 100%; order: -1; padding-inline: 6px }
  }
}
