@import "stet/look";

@palette { color: #3f7a3a; gray: warm }

:root {
  --font-heading: "Iowan Old Style", "Palatino Linotype", Palatino, Georgia, serif;
  --font-size: 14px;
  --radius: 10px;
  --paper: light-dark(#f6f1e1, #1b1e18);
  --sheet: light-dark(#fffdf6, #262a22);
  --rule: light-dark(#e0d7bc, #3b4134);
  --water: #4a9cc4;
  --harm: light-dark(#b8321f, #ff9482);
  --caution: light-dark(#855a00, #ecc260);
}

html, body { background: var(--paper) }
.farm :is(h1, h2, p, dl, dd) { margin: 0 }

/* The picture takes all the room that the window's height allows, and the panel sits beside it. */
.farm {
  --picture-width: max(34rem, (100dvh - 10rem) * 1000 / 730);
  display: grid;
  grid-template-columns: minmax(0, var(--picture-width)) 23.5rem;
  justify-content: center;
  align-items: start;
  gap: 0.625rem 1rem;
  padding: 0.625rem 1rem;
}

.outdoors, .panel { display: grid; gap: 0.5rem; grid-template-columns: minmax(0, 1fr) }
.outdoors { container: outdoors / inline-size }

/* It can't be seen, and is wide enough for a second tap that's a little off the first. */
#shield { position: fixed; z-index: 10; width: 4rem; height: 4rem; translate: -50% -50% }

/* The top bar */

.top-bar {
  grid-column: 1 / -1;
  display: flex;
  flex-wrap: wrap;
  align-items: center;
  gap: 0.25rem 1rem;
  min-height: 2.5rem;
}

.top-bar h1 { font-size: 1.45rem; white-space: nowrap }
.date { font-weight: 700; font-size: 1rem; font-variant-numeric: tabular-nums; white-space: nowrap }
.when { line-height: 1.2 }
.year-kind { font-size: 0.8rem; white-space: nowrap }
.year-kind:not(.caution) { color: var(--muted-foreground) }
.forecast { display: grid; min-width: 11rem; font-size: 0.8rem; line-height: 1.3 }
.sky { display: flex; align-items: center; gap: 0.3rem; white-space: nowrap }
.sky + .sky { color: var(--muted-foreground) }
.clock { margin-inline-start: auto; --gap: 0.4rem }
.extras { display: flex; gap: 0.2rem; margin-inline-start: auto }
.clock + .extras { margin-inline-start: 0 }
#pause { min-width: 6.25rem }

/* The picture, and the buttons under it */

.picture {
  position: relative;
  container-type: inline-size;
  border-radius: 14px;
  overflow: hidden;
  box-shadow: 0 2px 12px rgb(50 50 20 / 0.25);
}
.picture canvas {
  display: block;
  width: 100%;
  aspect-ratio: 1000 / 730;
  touch-action: pan-y pinch-zoom;
}

.picture canvas.aiming { cursor: pointer }
.picture canvas.gripping { cursor: grab }
.picture canvas:focus-visible { outline: 3px solid #ffd23f; outline-offset: -3px }

/* It shrinks with the picture, so that two lines fit in the sky above the evening's numbers. */
.caption {
  position: absolute;
  top: 0.8cqw;
  left: 50%;
  translate: -50%;
  width: max-content;
  max-width: 94%;
  padding: 0.35cqw 0.8rem;
  border-radius: 1rem;
  background: rgb(20 35 45 / 0.7);
  color: white;
  font-size: min(0.85rem, 2.2cqw);
  line-height: 1.25;
  text-align: center;
  pointer-events: none;
}

.ribbon { display: inline-block; flex: none; width: 0.7rem; height: 0.7rem; border-radius: 50% }

.call-bar {
  display: grid;
  grid-template-columns: auto auto repeat(3, minmax(0, 1fr)) auto;
  gap: 0.4rem;
}
.call-bar button {
  height: auto;
  min-height: 3rem;
  padding: 0.25rem 0.6rem;
  justify-content: start;
  text-align: start;
  line-height: 1.25;
  background: var(--sheet);
}
.call-bar button.home { justify-content: center }
.call-bar small {
  display: block;
  font-size: 0.75rem;
  font-weight: 400;
  white-space: normal;
  color: var(--muted-foreground);
}
.call-bar [aria-pressed="true"] {
  border-color: var(--primary);
  box-shadow: inset 0 0 0 2px var(--primary);
}

/* Cards */

.sheet {
  display: grid;
  gap: 0.25rem 0.75rem;
  padding: 0.6rem 0.8rem;
  border: 1px solid var(--rule);
  border-radius: 12px;
  background: var(--sheet);
}
.sheet > header {
  display: flex;
  align-items: baseline;
  justify-content: space-between;
  gap: 0.5rem;
}
.sheet h2 { font-size: 1.05rem; white-space: nowrap }
.note {
  display: flex;
  align-items: center;
  gap: 0.35rem;
  min-height: 1.3rem;
  font-size: 0.85rem;
  color: var(--muted-foreground);
}
.harm { color: var(--harm); font-weight: 600 }
.caution { color: var(--caution) }

.year-notice {
  display: flex;
  align-items: center;
  gap: 0.5rem;
  padding: 0.4rem 0.8rem;
  border-radius: 12px;
  background: light-dark(#fbe9b9, #453a1b);
  font-size: 0.85rem;
  line-height: 1.3;
}
.year-notice svg { flex: none; font-size: 1.2rem; color: var(--caution) }

.stage {
  padding: 0 0.55rem;
  border-radius: 1rem;
  font-size: 0.8rem;
  font-weight: 600;
  color: #1f2a16;
  white-space: nowrap;
}
.stage-unplanted { background: #e4dcc6 }
.stage-seedling { background: #d3efae }
.stage-tillering { background: #a3d977 }
.stage-tall { background: #6dbb62 }
.stage-heading { background: #dfe283 }
.stage-ripe { background: #f3c84b }

/* A terrace during the season */

.terrace { grid-template-columns: minmax(0, 1fr) auto }
.terrace:has(.harm) { border-color: var(--harm) }
.terrace > header { grid-column: 1 / -1 }
.corners {
  grid-area: 2 / 2 / 4 / 3;
  display: grid;
  grid-template-columns: auto auto;
  gap: 2px;
  align-self: center;
}
.figures { font-variant-numeric: tabular-nums }

/* The basket is as tall as two lines of the note beside it, so that a warning moves no control. */
.terrace .basket { width: 100%; height: 2rem }
.terrace > .note { line-height: 1rem }

.water { display: flex; align-items: center; gap: 0.5rem; min-height: 2rem }
.water > svg { color: var(--water) }
.water .depth { display: grid; width: 4rem; line-height: 1.1; white-space: nowrap }
.water small { font-size: 0.75rem; color: var(--muted-foreground) }
.gauge { position: relative; flex: 1; display: grid; align-items: center }
.gauge input { position: relative; width: 100%; margin: 0; accent-color: var(--water) }
.liked {
  position: absolute;
  inset-block: 0;
  border-radius: 0.6rem;
  background: rgb(120 195 85 / 0.45);
}

.dried-up {
  position: absolute;
  inset-block: 0.2rem;
  right: 0;
  border-radius: 0.4rem;
  background: repeating-linear-gradient(135deg, rgb(170 120 60 / 0.4) 0 3px, transparent 3px 7px);
}
.water .spare { color: var(--caution); font-weight: 600 }

/* The head count */

.roll-call dl {
  display: grid;
  grid-template-columns: auto 1fr;
  gap: 0.3rem 0.6rem;
  align-items: baseline;
  font-size: 0.85rem;
}
.roll-call dt {
  display: flex;
  justify-content: space-between;
  gap: 0.4rem;
  white-space: nowrap;
  color: var(--muted-foreground);
}
.roll-call dt b, .total {
  color: var(--foreground);
  font-weight: 600;
  font-variant-numeric: tabular-nums;
}
.roll-call dd { display: flex; flex-wrap: wrap; gap: 0.1rem }
.name-tag {
  display: inline-flex;
  align-items: center;
  gap: 0.2rem;
  width: auto;
  padding: 0.1rem 0.25rem;
  border-radius: 1rem;
  font-size: 0.8rem;
}
.name-tag .ribbon { width: 0.45rem; height: 0.45rem }
.name-tag[aria-pressed="true"] { background: #ffd23f; color: #33250b }

/* Planning */

.farm.planning { --picture-width: max(34rem, (100dvh - 21.5rem) * 1000 / 730) }
@media (width >= 1200px) {
  .farm.planning { grid-template-columns: minmax(0, var(--picture-width)) 30rem }
}

.intro { line-height: 1.4 }
.go { height: 2.75rem; font-size: 1.05rem }

/* Each slider is as wide as its days are on the timeline, so its thumb sits at the day it picks. */
.dates { gap: 0.1rem }
.dates label { gap: 0; font-weight: 400 }
.dates input { height: 1.1rem; min-height: 0; margin: 0 -0.1rem }
.dates .planting { width: calc(100% * 12 / 30 + 0.2rem) }
.dates .hatching { width: calc(100% * 24 / 30 + 0.2rem); order: -1 }
.dates .note { align-items: start }

.timeline { display: flex; gap: 1px; border-radius: 4px; overflow: hidden }
.timeline .day { flex: 1; display: grid; grid-template-rows: 0.7rem 0.35rem 0.7rem; gap: 1px }
.risky { background: #d5321c }
.size-egg { background: #e4dcc6 }
.size-hatchling { background: #ffe98a }
.size-duckling { background: #fbbd4c }
.size-youngster { background: #d18a45 }
.size-grown { background: #8a5a36 }

.glimpse label {
  display: grid;
  grid-template-columns: auto minmax(6rem, 1fr);
  align-items: center;
  gap: 1rem;
  font-weight: 400;
}
.glimpse label > * { grid-column: auto }
.glimpse label b { display: inline-block; min-width: 2ch; text-align: end }
.legend {
  display: flex;
  flex-wrap: wrap;
  gap: 0 0.9rem;
  margin: 0;
  padding: 0;
  list-style: none;
  font-size: 0.8rem;
  color: var(--muted-foreground);
}
.legend li { display: flex; align-items: center; gap: 0.3rem; margin: 0; text-transform: lowercase }
.legend i { width: 0.7rem; height: 0.7rem; border-radius: 3px }

/* The market */

.market > header { align-items: center }
.granary { display: flex; align-items: center; gap: 0.3rem; white-space: nowrap }
.stall {
  display: grid;
  grid-template-columns: minmax(0, 1.6fr) repeat(3, minmax(0, 1fr));
  align-items: center;
  gap: 0.25rem 0.4rem;
  font-size: 0.85rem;
  line-height: 1.25;
}
.stall button {
  display: grid;
  gap: 0;
  align-content: center;
  align-self: stretch;
  height: auto;
  min-height: 3.1rem;
  padding: 0.15rem 0.3rem;
  font-size: inherit;
  line-height: 1.15;
  white-space: normal;
}
.stall small { font-size: 0.75rem; font-weight: 400 }
.stall button:enabled { border: 1px solid var(--primary) }
.stall button:enabled small { color: var(--primary-text); font-weight: 600 }

/* A button that can't be pressed says why, so it isn't faded. */
.stall button:disabled {
  opacity: 1;
  border: 1px dashed var(--rule);
  background: none;
  color: var(--muted-foreground);
}
.stall button.owned { background: light-dark(#eef6dc, #33422a); color: var(--foreground) }

@container outdoors (width < 32rem) {
  .stall { grid-template-columns: repeat(3, minmax(0, 1fr)) }
  .stall p { grid-column: 1 / -1 }
}

/* The harvest, and choosing next year's parents */

.farm.harvest { grid-template-columns: minmax(0, 44rem) }

@media (width >= 1100px) {
  .farm.harvest {
    grid-template-columns: minmax(0, max(28rem, (100dvh - 19rem) * 1000 / 730)) 37rem;
  }
}

.verdict h2 { font-size: 1.5rem; white-space: normal; outline: none }
.sheaves { display: flex; font-size: 1.5rem; color: var(--rule); align-self: center }
.sheaves .earned { color: #d39a10 }
.sheet table { --row-background: var(--sheet); font-variant-numeric: tabular-nums }
.sheet :is(td, th) { height: auto; padding: 0.3rem 0.4rem; white-space: nowrap }
.crops td:first-child { white-space: normal }
.breeders th button { white-space: normal; text-align: end }
.crops, .breeders { grid-template-columns: minmax(0, 1fr) }

.breeders td { padding-block: 0 }
.breeders tr:has(:checked) { --row-background: light-dark(#eef6dc, #33422a) }
.breeders footer {
  display: flex;
  flex-wrap: wrap;
  align-items: center;
  justify-content: space-between;
  gap: 0.5rem;
  margin-top: 0.25rem;
}
.winter { font-size: 0.85rem; font-variant-numeric: tabular-nums }
.candidate { display: flex; align-items: center; gap: 0.4rem; cursor: pointer }
.candidate input { margin: 0 }
.candidate canvas { width: 2.2rem; height: auto }
.pips { display: inline-flex; gap: 2px }
.pips i { width: 0.5rem; height: 0.5rem; border-radius: 50%; background: var(--rule) }
.pips .filled { background: var(--primary-text) }

/* The farm book */

.crops footer { display: flex; align-items: center; justify-content: space-between; gap: 0.5rem }
.book { width: min(23.5rem, 100vw - 1rem); max-width: none }
.book :is(td, th) { padding-inline: 0.2rem }
.book table { font-variant-numeric: tabular-nums }

/* The guide */

.guide { width: min(50rem, 100vw - 1rem); max-width: none }
:is(.guide, .book) > header { display: flex; align-items: center; justify-content: space-between }
.guide td:is(:nth-child(2), :nth-child(3)) { white-space: normal }
.guide td { white-space: nowrap }
.guide .year-notice { margin-block: 0.5rem }
.guide li + li { margin-top: 0.35rem }
.guide dl.shortcuts + p { margin-top: 0.5rem }
.guide dl.shortcuts { columns: 2 16rem; column-gap: 2.5rem; display: block }
.specimens { display: flex; flex-wrap: wrap; justify-content: space-around; gap: 0.5rem }
.specimens figure { margin: 0; text-align: center; font-size: 0.8rem }
.specimens canvas {
  display: block;
  width: 5rem;
  margin: auto;
  border-radius: 10px;
  background: #8fbfbd;
}
.guide footer { justify-content: space-between }

/* The news has room for three lines, so it moves nothing. Only a celebration can make a fourth. */
.news {
  height: 3.5rem;
  align-content: center;
  overflow: hidden;
  padding-inline: 0.8rem;
  border: 1px dashed var(--rule);
  border-radius: 12px;
  font-size: min(0.82rem, 3.4vw);
  line-height: 1.05rem;
}
.news:empty::before { content: "No news just now." / ""; color: var(--muted-foreground) }
.news:has(p) { border: 1px solid var(--primary); background: light-dark(#eef6dc, #33422a) }
.news p { display: flex; align-items: center; gap: 0.35rem; white-space: nowrap }
.news p:only-child:not(.caution) { font-size: 1rem; font-weight: 600 }
.news:has(p:nth-child(4)) { font-size: 0.75rem; line-height: 0.82rem }
.news:has(p:nth-child(4)) svg { width: 0.75rem; height: 0.75rem }
.news:has(.celebration) { border-color: #d39a10; background: #ffd23f; color: #33250b }
.celebration { font-weight: 700 }

@media (width >= 900px) {
  .farm.growing { grid-template-rows: auto auto 1fr }
  .growing .outdoors { grid-area: 2 / 1 / 4 / 2 }
}

/* The notice of a lost farm appears over the picture's sky, where it covers no controls. */
@media (width >= 900px) {
  .toasts { --toasts-inset: 6.5rem auto auto 1.75rem }
}

/* Narrower windows */

@media (width < 1250px) {
  .growing .extras span { display: none }
}

@container outdoors (width < 47rem) {
  .call-bar { grid-template-columns: repeat(3, minmax(0, 1fr)) }
  .call-bar button:is(:nth-child(-n + 2), .home) { order: 1 }
  .call-bar button.home { white-space: normal }
}

@media (width < 900px) {
  .farm { grid-template-columns: minmax(0, 1fr); padding: 0.5rem }
}

@media (width < 600px) {
  .top-bar { gap: 0.3rem 0.6rem }
  .top-bar h1 { font-size: 1.2rem }
  .extras span { display: none }
  .growing .top-bar h1 { flex: 1 0 60% }
  .growing .top-bar :is(.when, .forecast, .clock) { order: 1 }
  .forecast { margin-inline-start: auto }
  .clock { width: 100%; justify-content: space-between; --gap: 0.2rem }
  .glimpse label { grid-template-columns: minmax(0, 1fr); gap: 0 }
  .dates input { height: 1.75rem }
  .corners button { width: 2.25rem; height: 2.25rem }
  .terrace .basket { height: 2.25rem }
  .book { padding-inline: 0.8rem }
  :is(.sheet, .book) :is(td, th) { padding-inline: 0.2rem; font-size: 0.8rem }

  /* A brood's second line starts under its ribbon, so that it has the button's whole width. */
  .call-bar button { padding-inline: 0.4rem }
  .call-bar button:has(.ribbon) {
    display: grid;
    grid-template-columns: auto 1fr;
    align-content: center;
    gap: 0 0.3rem;
  }
  .call-bar .ribbon + span { display: contents }
  .call-bar small { grid-column: 1 / -1; font-size: min(0.75rem, 3.05vw) }

  /* Here the sky is too small, so the caption goes under the picture, with room for two lines. */
  .caption {
    position: static;
    translate: none;
    width: auto;
    max-width: none;
    min-height: 2.4rem;
    align-content: center;
    border-radius: 0;
    font-size: 0.8rem;
  }

  /* The parents' table is smaller, with each sort arrow over its heading, so that six columns fit. */
  .breeders :is(td, th) { padding-inline: 0.15rem }
  .breeders th { vertical-align: bottom }
  .breeders th button {
    flex-direction: column-reverse;
    gap: 0;
    height: auto;
    margin: 0;
    padding-inline: 0;
    font-size: 0.72rem;
  }
  .pips { gap: 1px; margin-inline-start: 0.3rem }
  .pips i { width: 0.35rem; height: 0.35rem }
  .candidate canvas { width: 1.75rem }
  .candidate { gap: 0.2rem; min-height: 2rem; line-height: 1.1 }
  .candidate small { display: block }
}

/* High contrast. The browser replaces every color, so a mark that's read by its color keeps that,
   and gets an edge to stand out by. */

@media (forced-colors: active) {
  :is(.timeline, .legend, .pips) i, .ribbon, .liked, .dried-up {
    forced-color-adjust: none;
    border: 1px solid CanvasText;
  }
  .timeline { border-radius: 0 }
  .timeline .day { grid-template-rows: 0.9rem 0.6rem 0.9rem }
  .timeline .gap:not(.risky) { visibility: hidden }
  .legend i { width: 0.9rem; height: 0.9rem }
  .name-tag .ribbon { width: 0.6rem; height: 0.6rem }
  .dried-up {
    background: repeating-linear-gradient(135deg, CanvasText 0 1px, transparent 1px 7px);
  }

  .pips i { background: Canvas }
  .pips .filled { background: CanvasText }
  .sheaves > :not(.earned) { outline: 1px dashed; outline-offset: -3px; border-radius: 50% }
  .sheaves > :not(.earned) svg { visibility: hidden }
  .candidate canvas { forced-color-adjust: none; border-radius: 6px; background: #8fbfbd }

  .call-bar button[aria-pressed="true"] {
    border-color: Highlight;
    box-shadow: none;
    background: Highlight;
  }
  .call-bar [aria-pressed="true"] * { color: HighlightText; border-color: HighlightText }
  .terrace:has(.harm) { outline: 2px solid }
  button:disabled { opacity: 1; border-style: dashed }
}
