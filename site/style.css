@import "stet/look";

@palette { color: #f0c060; gray: neutral }

:root {
  --wall: #101b1a;
  --board: #1a2b29;
  --rule: #33504b;
  --chalk: #e9f2ec;
  --faint-chalk: #a3bab2;
  --sand: #f0c060;
  --squeezed: #3f8cf0;
  --quick: #3fd8f4;
  --lettering: "Iowan Old Style", Palatino, Georgia, serif;
}

html, body, main { background: var(--wall); color: var(--chalk); }

/* The width is limited by the window's height, so that the tank and its tools are seen together. */
main {
  display: grid;
  grid-template: "header header" "stage lens" "tools quake" "notebook chart" / minmax(0, 1fr) 15rem;
  gap: 0.6rem 0.75rem;
  max-width: max(62rem, 200dvh - 19rem);
  margin: 0 auto;
  padding: 0.6rem 1rem 1rem;
}

main > header {
  grid-area: header;
  display: flex;
  flex-wrap: wrap;
  align-items: center;
  gap: 0.5rem 0.75rem;
}
h1 { margin: 0 auto 0 0; font: 600 1.55rem/1.2 var(--lettering); color: var(--sand); }
.lesson { width: 15rem; }

.lesson, .undo, .quake > button:not(.primary) { background: var(--rule); }
.segmented { background: var(--board); }
.segmented > [aria-pressed="true"] { background: var(--rule); }

/* A swipe on the tank works the tool, so it always leaves a finger room to scroll above or below. */
.stage {
  grid-area: stage;
  position: relative;
  container-type: inline-size;
  width: 100%;
  max-width: calc((100svh - 6rem) * 2);
  margin-inline: auto;
}
#tank {
  display: block;
  width: 100%;
  aspect-ratio: 2;
  border-radius: 0.6rem;
  cursor: crosshair;
  touch-action: none;
  scroll-margin: 1px; /* A page scrolls by whole pixels, which could leave a sliver out of view. */
}

#keys {
  position: absolute;
  inset: auto 0 0.4rem;
  width: fit-content;
  margin: 0 auto;
  padding: 0.1rem 0.6rem;
  border-radius: 0.35rem;
  background: var(--wall);
  font-size: 0.8rem;
  pointer-events: none;
  visibility: hidden;
}
#tank:focus-visible + #keys { visibility: visible; }

.caption {
  position: absolute;
  inset: 1.6cqw 7cqw auto;
  margin: 0;
  font: italic max(2.15cqw, 0.8rem)/1.3 var(--lettering);
  text-align: center;
  text-wrap: balance;
  pointer-events: none;
}

.toolbar { grid-area: tools; display: flex; gap: 0.35rem; }
.tools {
  flex: auto;
  display: flex;
  gap: 2px;
  padding: 0.3rem;
  border-radius: 0.6rem;
  background: var(--board);
}
.tools button, .undo {
  flex: auto;
  flex-direction: column;
  gap: 0.35rem;
  height: auto;
  padding: 0.45rem 0.2rem;
  font-size: 0.8rem;
  line-height: 1.1;
  white-space: normal;
}
.tools button[aria-pressed="true"] { background: var(--rule); color: var(--sand); }
.tools hr { height: auto; margin: 0.4rem 0.2rem; border: 0; border-left: 1px solid var(--rule); }
.toolbar svg, .swatch { width: 1.4rem; height: 1.4rem; }
.undo { flex: 0 0 3.5rem; border-radius: 0.6rem; }

.swatch { border-radius: 0.35rem; }
.swatch.loose { background: radial-gradient(#f0cf8a 55%, #8a7448 60%) 0 0 / 33.4% 33.4%; }
.swatch.packed { background: radial-gradient(#b9824a 70%, #6b4626 75%) 0 0 / 25% 25%; }
.swatch.clay { background: linear-gradient(#6fae45 22%, #a5573f 0); }
.swatch.water { background: linear-gradient(#58c4e6, #1767a8); }

.quake {
  grid-area: quake;
  display: grid;
  grid-template-columns: 1fr 1fr;
  gap: 0.35rem;
  align-content: space-between;
}
.quake .segmented { grid-column: span 2; display: flex; width: 100%; }
.quake .segmented button { flex: 1; }

.magnifier {
  grid-area: lens;
  display: flex;
  flex-direction: column;
  justify-content: space-between;
  gap: 0.5rem;
  padding: 0.85rem;
  border-radius: 0.6rem;
  background: var(--board);
}
#lens {
  align-self: center;
  width: clamp(8rem, 14.5vw, 13rem);
  aspect-ratio: 1;
  margin: 0.3rem;
  border-radius: 50%;
  box-shadow: 0 0 0 3px var(--chalk), 0 0 0 6px #0009;
}
.magnifier h2 { margin: 0; font: 600 1.2rem var(--lettering); text-align: center; }
.magnifier.liquid h2 { color: var(--quick); }
.magnifier p { margin: 0; font-size: 0.78rem; line-height: 1.35; color: var(--faint-chalk); }
.magnifier dl { display: block; margin: 0; font-variant-numeric: tabular-nums; }
.magnifier dl > div { display: flex; justify-content: space-between; }
.magnifier dt { color: var(--faint-chalk); }
.magnifier dd { margin: 0; }

/* A gauge's bar is its first background, whose width the page sets. */
.gauges > div {
  --bar: var(--sand);
  margin-top: 0.3rem;
  padding-bottom: 0.55rem;
  background: linear-gradient(var(--bar) 0 0) bottom left no-repeat, linear-gradient(var(--wall) 0 0) bottom left no-repeat;
}
.gauges > :first-child { --bar: var(--squeezed); }
.liquid .gauges > :first-child { --bar: var(--quick); }
.totals { padding-top: 0.5rem; border-top: 1px solid var(--rule); }

.notebook {
  grid-area: notebook;
  container-type: inline-size;
  --border: var(--rule);
  padding-inline: 0.85rem;
  border-radius: 0.6rem;
  background: var(--board);
}
.notebook > * { max-height: max(8.2rem, 100dvh - 50vw - 2rem); border: 0; }
.notebook :is(th, td) { height: auto; padding-block: 0.3rem; background: var(--board); }
.notebook > p {
  height: 100%;
  margin: 0;
  padding: 1rem;
  align-content: center;
  font: italic 1.1rem var(--lettering);
  text-align: center;
  color: var(--faint-chalk);
}
.notebook tr { --row-background: var(--board); }
.notebook .name { white-space: normal; }
.measuring { color: var(--quick); white-space: nowrap; }
.row-buttons { display: flex; justify-content: end; gap: 0.3rem; }
.row-buttons button { margin: 0; background: var(--rule); }

/* Up to this width data_table draws each row as a card, with a cell's label in that cell's padding.
   However short the window is, there's room for a whole card. */
@media (width <= 48rem) {
  .notebook > * { max-height: max(26rem, 100dvh - 50vw - 2rem); }
  .notebook td:first-child span::before { content: "Trial "; }
}

/* Beyond it there are headings, and a name wraps in whatever room the figures leave it. */
@media (width > 48rem) {
  .notebook :is(th, td) { padding-inline: 0.35rem; }
  .notebook .name { width: 100%; }

  @container (width < 54rem) {
    .notebook :is(th, td), .notebook th button { font-size: 0.8rem; }
    .notebook :is(th, td) { padding-inline: 0.2rem; }
    .notebook th, .notebook th *, .measuring { white-space: normal; }
    .row-buttons { flex-direction: column; }
    .row-buttons button { padding-inline: 0.35rem; }
  }
}

/* The table is at its narrowest when the chart has only just moved beside it. */
@media (54rem < width < 56rem) {
  .notebook { padding-inline: 0.25rem; }
}

.chart {
  grid-area: chart;
  margin: 0;
  padding: 0.6rem 0.85rem;
  border-radius: 0.6rem;
  background: var(--board);
}
.chart figcaption { margin: 0 0 0.5rem; font-size: 0.85rem; color: var(--faint-chalk); }
.chart svg {
  display: block;
  width: 100%;
  max-width: 20rem;
  font-size: 10px;
  fill: var(--faint-chalk);
}
.chart rect { fill: var(--wall); }
.trace { color: var(--quick); fill: currentColor; }
.trace.earlier { color: var(--sand); stroke-dasharray: 4 3; }
.trace polyline { fill: none; stroke: currentColor; stroke-width: 1.8; stroke-linejoin: round; }

dialog { border-color: var(--rule); background: var(--board); color: var(--chalk); }
dialog h2 { font: 600 1.2rem var(--lettering); }
dialog p { color: var(--faint-chalk); }
dialog button:not(.danger) { background: var(--rule); }

.comparison {
  --border: var(--rule);
  width: min(44rem, 100vw - 1rem);
  max-width: none;
  padding: 1rem clamp(0.6rem, 3vw, 1.25rem);
}
.comparison > * { margin-block: 0 0.6rem; }
.comparison header { display: flex; align-items: center; justify-content: space-between; }
.comparison :is(h2, dl, dd, .verdict p), .comparison > :last-child { margin: 0; }
.comparison label { display: flex; align-items: center; gap: 0.6rem; }
.comparison select { flex: 1; width: 0; background-color: var(--wall); text-overflow: ellipsis; }
.comparison dl { display: block; }
.comparison dl > div { display: flex; align-items: baseline; gap: 0.6rem; margin-bottom: 0.4rem; }
.comparison dt { flex: none; font-weight: 600; color: var(--quick); }
.comparison .other dt { color: var(--sand); }
.comparison :is(th, td) {
  height: auto;
  padding: 0.3rem 0.35rem;
  background: var(--board);
  font-variant-numeric: tabular-nums;
  white-space: normal;
}
.comparison > p { font-size: 0.8rem; }
.overview { display: flex; flex-wrap: wrap; gap: 0.6rem 1rem; }
.overview > div { flex: 1 1 16rem; }
.overview .chart { flex: 0 1 15rem; padding: 0; }
.verdict p { color: var(--chalk); }
.verdict .unfair { margin-top: 0.3rem; font-weight: 600; color: #ff9d80; }

/* In a small window, the magnifier's card has to fit beside the tank, and the notebook under it. */
@media (54rem < width < 70rem), (width > 54rem) and (height < 45rem) {
  .magnifier p { display: none; }
  #lens { width: 8rem; }
}

@media (max-width: 54rem) {
  main {
    grid-template: "header" "stage" "quake" "tools" "lens" "chart" "notebook" / minmax(0, 1fr);
    padding-inline: 0.5rem;
  }

  /* Rebuild is under the question's right half, so a second tap there has to keep the tank. */
  .confirm-buttons { flex-direction: row-reverse; }
  .confirm-buttons button { flex: 1; }
}

@media (max-width: 40rem) {
  header .segmented, .lesson { width: 100%; }
  header .segmented button { flex: auto; padding-inline: 0.2rem; line-height: 1; white-space: normal; }
  .caption { position: static; min-height: 4em; font-size: 1rem; align-content: center; }
  .tools { display: grid; grid-template-columns: repeat(4, 1fr); }
  .tools hr { display: none; }
  .toolbar { flex-direction: column; }
  .undo { flex: none; flex-direction: row; font-size: inherit; }
}
