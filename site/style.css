@import "stet/look";

@palette { color: #b8402f; gray: warm }

:root {
  --radius: 12px;
  --font-heading: "Iowan Old Style", "Palatino Linotype", Palatino, Georgia, serif;
  --ink: #43291b;
  --soft-ink: #735a48;
  --paper: #fffaf0;
  --edge: #dfcba6;
}

:root,
body {
  background: #f3e6cb;
}

/* The page is as wide as it can be while the kitchen and the brood both fit in the window. */
.game {
  display: grid;
  grid-template: "top top" auto "stage panel" auto "brood brood" auto / minmax(0, 1fr) 320px;
  gap: 12px;
  max-width: max(1080px, (100dvh - 244px) * 1040 / 620 + 364px);
  margin: 0 auto;
  padding: 10px 16px;
  color: var(--ink);
  background: none;
}

h2 {
  font: 700 1.6rem / 1.2 var(--font-heading);
}

.advice {
  padding: 10px 12px;
  border-radius: 10px;
  background: #fdeec2;
}

.caution {
  background: #fbd9cf;
}

@media (max-width: 900px) {
  .game {
    grid-template: "top" "stage" "panel" "brood" / minmax(0, 1fr);
    padding: 8px;
  }
}

/* On a phone that's held sideways, the panel and the cards scroll past the kitchen. */
@media (min-width: 560px) and (max-height: 500px) and (min-aspect-ratio: 3 / 2) {
  .game {
    grid-template-areas: "top top" "stage panel" "stage brood";
    grid-template-columns: minmax(0, 1fr) clamp(280px, 43%, 320px);
    gap: 8px;
    padding: 8px;
  }
}
