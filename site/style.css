@import "stet/look";

@palette { color: #1f5f66; gray: warm }

:root {
  --font-size: 14px;
  --font-heading: "Iowan Old Style", "Palatino Linotype", Palatino, Georgia, "Liberation Serif", serif;
  --radius: 6px;
  --paper: light-dark(#f4f0e8, #161513);
  --sheet: light-dark(#fffdf9, #201e1b);
  --well: light-dark(#f7f4ed, #282622);
  --within: light-dark(#9dc2a4, #4d7a5a);
  --damp: light-dark(#2470c9, #5ea4f2);
  --dry: light-dark(#d07314, #f0a04b);
  --unknown: light-dark(#8b8478, #958e82);
  --swing: light-dark(#b8285c, #ff7aa8);
  --inspected: light-dark(#6b45b5, #b69af0);
  --lamp: light-dark(#e0a800, #f2c53d);
  --lamplight: light-dark(#ffe9a3, #57460f);
}

html, body { background: var(--paper) }

/* The frame */

.dashboard {
  display: grid;
  grid-template-columns: minmax(0, 1fr) clamp(27rem, 33vw, 34rem);
  align-items: start;
  gap: 10px 14px;
  max-width: 112rem;
  margin: 0 auto;
  padding: 12px 20px 32px;
}

.masthead { grid-column: 1 / -1; display: flex; flex-wrap: wrap; align-items: center; gap: 8px 12px }
.masthead hgroup { display: flex; flex-flow: row wrap; align-items: baseline; gap: 0 16px; margin-right: auto }
.masthead h1 { font-size: 1.75rem; font-weight: 600 }
.masthead hgroup p { margin: 0; font: italic 1.05rem var(--font-heading) }

.masthead .source { font-size: 0.8rem }
.masthead > button { border: 1px solid var(--border); background: var(--sheet) }

.charts { display: grid; grid-template-columns: minmax(0, 1fr); gap: 10px }

.panel { padding: 10px 14px 12px; border: 1px solid var(--border); border-radius: 10px; background: var(--sheet) }
.panel > header { display: flex; flex-wrap: wrap; align-items: center; justify-content: space-between; gap: 2px 12px }
.panel h2 { margin: 0; font: 600 1.25rem var(--font-heading) }
.panel p { margin: 0 }
.panel p.muted { font-size: 0.78rem }

/* Charts */

.lane { display: grid; grid-template-columns: var(--gutter, 8rem) minmax(0, 1fr) }
.plot { position: relative }
.trace { position: absolute; inset: 0; width: 100%; height: 100% }
.trace * { vector-effect: non-scaling-stroke }
.trace .line { fill: none; stroke: var(--foreground); stroke-width: 1; stroke-linejoin: round }
.trace .water { fill: light-dark(#3c9db3, #4fb4c9); opacity: 0.35 }
.trace :is(.damp, .dry) { opacity: 0.8 }
.stretch { position: absolute; top: 0; bottom: 0; min-width: 1px }
.hatched { background: repeating-linear-gradient(135deg, var(--unknown) 0 1px, var(--sheet) 1px 4px) }

.date-axis { position: relative; height: 20px; overflow: hidden; color: var(--muted-foreground); font-size: 0.72rem }
.date-axis span { position: absolute; bottom: 2px; padding-left: 4px; border-left: 1px solid var(--input); line-height: 1.2; white-space: nowrap }
.date-axis.with-years { height: 33px }
.date-axis small { display: block; font-size: inherit }

/* The rooms */

.lane-name { font-size: 0.8rem; font-weight: 600; line-height: 1.15 }
.lane-name small { display: block; color: var(--muted-foreground); font-size: 0.68rem; font-weight: 400 }
.rooms .lane[id] .plot { min-height: clamp(36px, 10dvh - 44px, 56px); margin-bottom: 2px; background: var(--well) }

/* The name in the legend changes during a drag, and mustn't wrap and push the charts down. */
.rooms .legend { flex: 1 1 26rem; flex-wrap: nowrap; justify-content: end; min-width: 0; white-space: nowrap }
.rooms .legend span { overflow: hidden; text-overflow: ellipsis }

.lanes { position: relative; display: grid; grid-auto-rows: 1fr }
.route { position: absolute; top: 0; right: 0; width: calc(100% - var(--gutter, 8rem)); height: 100%; overflow: visible; pointer-events: none }
.route path { fill: none; stroke: var(--primary-text); stroke-width: 1.5; vector-effect: non-scaling-stroke }
.route .moves { stroke-width: 1; stroke-dasharray: 2 3 }
.swatch.visited { border: 1.5px solid var(--primary-text) }
.rooms .line { stroke-width: 0.7; opacity: 0.8 }

/* Opening records */

dialog.opening { width: min(38rem, 100vw - 2rem); max-width: none }
.opening .drop-zone { display: grid; grid-template-columns: minmax(0, 1fr); gap: 8px; margin: 14px 0; padding: 4px 14px 14px; border: 1px dashed var(--input); border-radius: 8px }
.opening .alert { margin-bottom: 12px }

/* Rooms with no readings */

.notice { grid-column: 1 / -1; display: grid; gap: 4px; font-size: 0.84rem; overflow-wrap: anywhere }
.notice :is(p, ul, details) { margin: 0; padding-block: 0; border: 0 }
.notice summary { width: fit-content; min-height: 24px; padding: 0; font-weight: 600 }
.notice ul { display: grid; grid-template-columns: repeat(auto-fill, minmax(min(18rem, 100%), 1fr)); gap: 0 24px; padding-left: 18px }

/* Verdicts */

.within { --verdict: var(--within) }
.damp { --verdict: var(--damp) }
.dry { --verdict: var(--dry) }
path:is(.within, .damp, .dry) { fill: var(--verdict) }
.dots { fill: none; stroke: var(--foreground); stroke-width: 3; stroke-linecap: round; stroke-linejoin: round; vector-effect: non-scaling-stroke }
.dots.too-damp { stroke: var(--damp); stroke-width: 4 }
.dots.too-dry { stroke: var(--dry); stroke-width: 4 }
.swatch { display: inline-block; width: 10px; height: 10px; margin-right: 5px; border-radius: 2px; background-color: var(--verdict) }
.legend { display: flex; flex-wrap: wrap; gap: 2px 14px }
.ribbon { display: block; width: 100%; height: 7px; border-radius: 2px }

/* The ranking */

.ranking { position: sticky; top: 10px; display: grid; grid-template-columns: minmax(0, 1fr); gap: 4px }
.ranking header .row { --gap: 0 }
.compact { --row-background: var(--sheet); margin-inline: -10px; padding-inline: 4px }
.compact table { min-width: 0 !important; font-size: 0.82rem }
.compact :is(td, th) { height: auto; padding: 4px 6px }
.compact th { background: var(--sheet); font-size: 0.72rem }

/* The columns are narrow, so only the one that's sorted makes room for an arrow. */
.compact th button { gap: 1px }
.compact th svg { width: 11px; height: 11px }
.compact th:not([aria-sort$="ending"]) svg { display: none }
.compact th, .compact th * { overflow: visible }

.search input { width: 100%; min-height: 30px; padding-block: 0 }
.search p:not(:empty) { margin-top: 4px }
.ranking td:first-child { padding-bottom: 7px }
.object-name { display: block; width: 100%; margin-bottom: 1px; overflow: hidden; font-weight: 500; text-align: start; text-overflow: ellipsis; white-space: nowrap }
.object-notes { display: flex; flex-wrap: wrap; justify-content: space-between; gap: 0 8px; white-space: normal; overflow-wrap: anywhere; margin-bottom: 2px; color: var(--muted-foreground); font-size: 0.7rem; line-height: 1.2 }
.place { display: inline-block; min-width: 1.5em; color: var(--muted-foreground); font-weight: 400; white-space: pre }

@media screen {
  .diary .compact { max-height: 22rem }
  .ranking .compact { max-height: calc(100dvh - 15rem) }
}

/* An object's record */

.record > header { margin-bottom: 6px }
.record .ribbon { margin-top: 4px }
.record hgroup { display: block; flex: 1 1 14rem }
.gutter { padding-right: 8px; text-align: right }
.whereabouts { height: 20px; margin-bottom: 6px }
.whereabouts div { overflow: hidden; border-right: 1px solid var(--sheet); border-radius: 3px; background: var(--primary); color: var(--primary-foreground); font-size: 0.7rem; line-height: 20px; text-indent: 5px; text-overflow: ellipsis; white-space: nowrap }
.felt { height: clamp(112px, 40dvh - 216px, 240px); background: var(--well); cursor: crosshair; touch-action: pan-y }
.felt:focus-visible { outline-offset: -2px }
.felt .line { stroke-width: 1.2 }
.band { fill: var(--within); opacity: 0.35 }
.trace .swing { fill: none; stroke-linejoin: round; stroke: var(--swing); stroke-width: 3.5; stroke-linecap: round; opacity: 0.85 }
.cursor { background: var(--foreground); opacity: 0.35 }
.humidity-axis { position: relative; color: var(--muted-foreground); font-size: 0.7rem }
.humidity-axis span { position: absolute; right: 8px; translate: 0 -50% }
.readout { padding-left: var(--gutter, 8rem) }
.readout.reading { color: var(--foreground); font-weight: 600 }

.unknown { --verdict: var(--unknown) }
.swing { --verdict: var(--swing) }
.figures { display: grid; grid-template-columns: repeat(auto-fit, minmax(8rem, 1fr)); gap: 10px 14px; margin: 8px 0 0 }
.figures > div { display: block; padding-top: 4px; border-top: 3px solid var(--verdict, var(--foreground)) }
.figures .outside { border-image: linear-gradient(90deg, var(--damp) 50%, var(--dry) 50%) 1 }
.figures :is(dt, dd) { margin: 0; color: var(--muted-foreground); font-size: 0.74rem }
.figures dt + dd { color: var(--foreground); font: 600 1.45rem/1.1 var(--font-heading) }
.record .working { margin-top: 6px }
.ranking tr:has([aria-pressed="true"]) { --row-background: var(--selected) }

/* Inspections */

.cleared { --verdict: var(--inspected) }
.inspection-mark { position: absolute; top: 0; bottom: 0; margin-left: -1px; border-left: 2px solid var(--inspected) }
.inspection-mark svg { position: absolute; top: 0; left: -8px; width: 14px; height: 14px; max-width: none; padding: 2px; border-radius: 50%; background: var(--inspected); color: var(--sheet); stroke-width: 3.5 }
.inspected { display: flex; flex-wrap: wrap; align-items: center; gap: 6px 8px; margin-top: 8px; padding-top: 8px; border-top: 1px solid var(--border) }
.inspected ul { display: contents }
.inspected li { display: flex; align-items: center; min-height: 26px; margin: 0; padding: 0 0 0 10px; border: 1px solid var(--inspected); border-radius: 13px; font-size: 0.78rem }
.inspected li button { display: grid; place-items: center; width: 26px; height: 24px; min-height: 0; padding: 0; border-radius: 12px }
.inspected li svg { width: 13px; height: 13px }
.inspected form { display: flex; flex-flow: row wrap; align-items: center; gap: 6px; margin: 0 8px 0 0 }
.inspected form button { align-self: center }
.inspected input { width: 10.5rem; min-height: 30px; padding-block: 0 }
.inspected .alert { order: 1; flex-basis: 100% }
.unsaved:empty { position: absolute }

/* Materials */

.materials { grid-column: 1 / -1; display: flex; flex-wrap: wrap; align-items: center; gap: 6px }
.materials > :is(span, .link) { margin-inline: 2px 4px; font-size: 0.82rem }
.materials [aria-pressed] { min-height: 30px; padding: 0 12px; border: 1px solid var(--border); border-radius: 15px; background: var(--sheet); font-weight: 600 }
.materials [aria-pressed]:hover { border-color: var(--primary-text) }
.materials [aria-pressed="true"] { background: var(--primary); color: var(--primary-foreground) }
.materials small { color: inherit; font-weight: 400; opacity: 0.8 }

/* Brushing */

.brushable { cursor: col-resize; touch-action: pan-y; user-select: none }
.brush { border-inline: 2px solid var(--lamp); background: color-mix(in srgb, var(--lamp) 28%, transparent); box-shadow: 0 0 12px color-mix(in srgb, var(--lamp) 45%, transparent); pointer-events: none }
.brush-bar { display: flex; flex-wrap: wrap; align-items: center; gap: 4px; margin-top: 2px; font-size: 0.84rem }
.brush-bar p { flex: 1 1 18rem }
.brush-bar mark { padding: 2px 6px; border-radius: 4px; background: var(--lamplight); color: inherit; font-weight: 600 }

/* The shelf. It has no transitions, since thousands of them at once freeze a drag. */

.shelf { display: grid; grid-template-columns: repeat(auto-fit, minmax(32px, 1fr)); gap: 4px 0; max-height: 122px; margin: 6px 0; overflow: hidden auto; overflow-anchor: none }
.shelf button { display: grid; place-items: center; height: 38px; padding: 0; border-bottom: 3px solid light-dark(#cdb999, #5c4f3b); border-radius: 0; background: none }
.shelf svg { box-sizing: content-box; width: 20px; height: 20px; padding: 5px; border-radius: 50%; stroke-width: 1.6 }
.shelf button:hover svg { opacity: 1; translate: 0 -2px }
.shelf .dim svg { opacity: 0.25 }
.shelf .lit svg { background: #ffd84d; box-shadow: 0 0 12px 2px #ffcf3399; color: #3d2d00 }
.shelf button[aria-pressed="true"] { border-color: var(--primary-text) }
.portrait { display: grid; place-items: center; width: 40px; height: 40px; border-radius: 50%; background: var(--primary); color: var(--primary-foreground) }
.portrait svg { width: 22px; height: 22px; stroke-width: 1.6 }

/* Smaller screens */

@media (max-width: 68rem) {
  .dashboard { grid-template-columns: minmax(0, 1fr) }
  .charts { display: contents }
  .record, .diary { order: 1 }
  .ranking { position: static }
}

@media screen and (max-width: 68rem) {
  .ranking .compact { max-height: 16rem }
}

@media (max-width: 40rem) {
  .dashboard { --gutter: 5rem; padding-inline: 8px }
  .panel { padding-inline: 10px }
  .record { --gutter: 2.2rem }
  .gutter { height: 0; visibility: hidden }
  .readout { min-height: 3em }
  .lane-name { font-size: 0.68rem }
  .lane-name small { font-size: 0.6rem }
  .rooms .legend { flex-direction: column }
  .date-axis span:nth-child(even) { display: none }
  .ranking:has(.search :placeholder-shown) .place { display: none }
}
