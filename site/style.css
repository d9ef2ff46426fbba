@import "stet/look";

@palette { color: #e9b44c; gray: warm }

:root {
  --font-heading: "Iowan Old Style", "Palatino Linotype", Palatino, Georgia, "Liberation Serif", serif;
  --night: #12172b;
  --panel: #1c2340;
  --well: rgb(6 9 22 / 0.45);
  --line: rgb(255 240 210 / 0.12);
  --wax: #f0c46c;
}

html {
  background: var(--night);
}

body {
  background: radial-gradient(ellipse at 50% 40%, #26305a, var(--night) 75%) fixed var(--night);
}

.workshop {
  --foreground: #f5ecd9;
  --muted-foreground: #b4b6c9;
  --background: var(--panel);
  --card: var(--panel);
  --popover: #252d50;
  --muted: #141a31;
  --secondary: #2b3459;
  --accent: #323c66;
  --border: #39426a;
  --primary: var(--wax);
  --primary-foreground: var(--night);

  /* The cloth is as large as the window's height and the two side columns allow. */
  --cloth-size: clamp(22rem, min(100dvh - 8.75rem, 100vw - 42rem), 56rem);

  display: grid;
  grid-template:
    "masthead baths menu" 3.75rem
    "left table right" 1fr
    / 18.5rem var(--cloth-size) 18.5rem;
  gap: 0.75rem 1.25rem;
  justify-content: center;
  align-items: start;
  min-height: 100dvh;
  padding: 0.75rem 1rem;
  background: none;
  color: var(--foreground);
}

.masthead {
  grid-area: masthead;
  align-self: center;
}

.menu {
  grid-area: menu;
  align-self: center;
  display: flex;
  justify-content: end;
}

.table {
  grid-area: table;
}

.left {
  grid-area: left;
}

.right {
  grid-area: right;
}

.left,
.right {
  display: grid;
  gap: 0.75rem;
}

h1 {
  margin: 0;
  font-size: 1.9rem;
  font-weight: 600;
  white-space: nowrap;
}

h1 i {
  color: var(--wax);
  font-weight: 400;
}

.panel {
  padding: 0.75rem 0.85rem;
  border: 1px solid var(--line);
  border-radius: 12px;
  background: var(--panel);
}

.panel h2 {
  margin: 0;
  font-family: var(--font-heading);
  font-size: 1.25rem;
  line-height: 1.2;
}

.panel p {
  margin: 0;
  color: var(--muted-foreground);
  font-size: 0.85rem;
  line-height: 1.35;
}

.circle {
  --side: #f3cf85;
}

.diamond {
  --side: #a9d6e5;
}

.swatch {
  flex: none;
  width: var(--swatch-size, 1.4rem);
  height: var(--swatch-size, 1.4rem);
  border-radius: 22%;
  box-shadow: 0 0 0 1px rgb(255 255 255 / 0.22);
}

dialog {
  width: fit-content;
  max-width: calc(100vw - 1.5rem);
}

dialog h2 {
  font: 600 1.6rem / 1.2 var(--font-heading);
}

/* On a tablet, the scores move below the cloth. */
@media (width < 68rem) {
  .workshop {
    --cloth-size: minmax(0, max(100dvh - 9rem, 22rem));

    grid-template:
      "masthead menu" auto
      "baths right" 3.5rem
      "table right" auto
      "left left" 1fr
      / var(--cloth-size) 18.5rem;
    gap: 0.6rem 1rem;
  }

  .left {
    grid-template-columns: repeat(auto-fit, minmax(15rem, 1fr));
  }
}

/* On a phone, the scores, the cloth and the workbench share the first screen. */
@media (width < 44rem) {
  .workshop {
    grid-template:
      "masthead menu" auto
      "baths baths" auto
      "circle diamond" auto
      "table table" auto
      "right right" auto
      "forecast forecast" 1fr
      / minmax(0, 1fr) minmax(0, 1fr);
    gap: 0.4rem;
    padding: 0.25rem 0.5rem 1rem;
  }

  .left {
    display: contents;
  }

  /* The cloth makes way for the colors on offer, so that they share the screen with the design. */
  .drafting .table {
    display: grid;
    grid-template-columns: clamp(7.5rem, 100dvh - 27.5rem, 62%) minmax(0, 1fr);
    align-items: center;
    gap: 0.6rem;
  }

  h1 {
    font-size: 1.45rem;
  }

  .menu span {
    display: none;
  }

  .panel {
    padding: 0.5rem 0.6rem;
  }
}

/* Forced colors take away the shadows and tints that mark what's chosen and what's current. These
   marks have to outrank each view's own. */
@media (forced-colors: active) {
  [aria-pressed="true"],
  label:has(:checked) {
    --muted-foreground: HighlightText;

    forced-color-adjust: none;
    background: Highlight !important;
    color: HighlightText !important;
    box-shadow: none !important;
    outline-color: CanvasText !important;
    outline-offset: 2px;
  }

  [aria-current],
  .moving {
    outline: 3px solid Highlight;
    outline-offset: -3px;
  }
}
