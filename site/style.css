@import "stet/look";
@import "./map.css";

@palette { color: #17698a; gray: warm }

:root {
  --font-size: 14px;
  --font-heading: "Iowan Old Style", Palatino, "Palatino Linotype", Georgia, "Liberation Serif", serif;
}

body { background: light-dark(#f7f4ec, #171a1c) }

.app {
  max-width: 1800px;
  margin-inline: auto;
  padding: 0 16px 16px;
}

.top {
  display: flex;
  align-items: center;
  gap: 4px;
  min-height: 52px;
}

h1 {
  display: flex;
  align-items: center;
  gap: 8px;
  margin: 0 auto 0 0;
  font-size: 21px;

  svg { color: var(--primary-text) }
}

/* The map is as large as the window's height allows, and the panel gets the rest. */
main {
  display: grid;
  grid-template-columns: minmax(0, max(560px, (100dvh - 232px) * 1.5)) minmax(360px, 1fr);
  align-items: start;
  gap: 16px;
}
