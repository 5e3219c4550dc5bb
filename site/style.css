@import "stet/look";

/* Indigo on undyed wool, which leaves green, amber and red free to say how a size stands. */
@palette { color: #45489a; gray: warm }

:root {
  --font-heading: "Iowan Old Style", "Palatino Linotype", Palatino, Georgia, serif;
}

.brand { font-family: var(--font-heading); font-size: 1.25rem }
.me { display: flex; align-items: center; gap: .5rem; color: inherit; text-decoration: none }
.short-form { max-width: 32rem }

.lobby { text-align: center }
.lobby form { text-align: start }
.masthead { display: grid; justify-items: center; gap: .25rem; margin-top: 6vh }
.masthead svg { width: 3.5rem; height: 3.5rem; color: var(--primary-text); stroke-width: 1.25 }
.masthead strong { font: 600 2.25rem var(--font-heading) }
.masthead p { color: var(--muted-foreground) }

.sign-in button { width: 100%; justify-content: center }
.sign-in { width: 100%; max-width: 24rem; margin-inline: auto }
.signed-out { visibility: hidden }
.sign-in-again { width: 26rem; border: 0; background: none; box-shadow: none }
.sign-in-again[open] { display: grid; gap: 1rem }
.sign-in-again > .row { order: -1 }
.sign-in-again::backdrop { background: var(--background) }
fieldset[name=code] { display: contents }

/* A pattern's heading and forms */
.pattern-header h1 { overflow-wrap: anywhere }
.pattern-header hgroup p { display: flex; flex-wrap: wrap; align-items: center; gap: .6rem }
.description { max-width: 48rem; white-space: pre-line; overflow-wrap: anywhere }
.size-fields { display: grid; gap: .5rem; justify-items: start }
.size-fields ul, .size-fields .captions { width: 100% }
.size-fields li, .size-fields .captions {
  display: grid; grid-template-columns: 2rem 1fr 1fr 2.25rem; gap: .5rem; align-items: start;
  padding: 0; border: 0; background: none; box-shadow: none;
}
.size-fields input { width: 100% }
.size-fields .captions { font-size: .85rem; color: var(--muted-foreground) }
.size-fields .captions > :first-child { grid-column: 2 }

/* Rows and their counts */
.notation, .changes .text-change :is(dd, p) { font-family: ui-monospace, "SF Mono", Menlo, Consolas, "Liberation Mono", monospace; font-size: .9rem }
.row-note { display: block; color: var(--muted-foreground); font-style: italic; overflow-wrap: anywhere }
.open-parts { display: block; color: var(--primary-text) }
.count { font-variant-numeric: tabular-nums; white-space: nowrap }
.count .change { display: inline; color: var(--primary-text); font-size: .75rem; margin-inline-end: .15rem }
.count.unknown { color: var(--muted-foreground) }
.count.failed, .later-failure {
  padding: .15rem .45rem; border-radius: .35rem; font-size: .8rem;
  background: var(--destructive); color: var(--background);
}
.later-failure { display: block; width: fit-content; margin-inline-start: auto; white-space: nowrap }
tr:has(.count.failed, .later-failure) { --row-background: color-mix(in oklab, var(--destructive) 8%, var(--background)) }
/* A bar runs down the side of a repeat and its rows. It stops short at each end, and turns in, so
   that it doesn't join the next repeat's. */
.count-table td:has(.repeated) { position: relative }
.count-table .repeated::after {
  content: ""; position: absolute; inset-block: -1px; inset-inline-start: 0; width: .45rem;
  border: 0 solid var(--primary); border-inline-start-width: 3px;
}
.count-table .repeat-start::after { top: .4rem; border-top-width: 3px }
.count-table .repeat-mark::after { bottom: .4rem; border-bottom-width: 3px }
.repeat-mark { color: var(--primary-text) }
.count-table td.wrap { width: 100%; min-width: 16rem }
.count-table .count-cell { min-width: 4.25rem }
/* Where the table needn't scroll sideways, the sizes' names stay in view as the page scrolls. */
@media screen and (min-width: 72rem) {
  .count-table.fits { overflow: visible }
  .count-table.fits th { top: var(--look-bars) }
}
.count-table [id] { scroll-margin-block: 8rem }

.failures { display: grid; gap: .4rem; list-style: none }
.failures li { display: flex; flex-wrap: wrap; align-items: center; gap: .25rem .6rem }
.failures span { flex: 1 1 14rem }

.typed-rows { max-width: none }
.typed-footer { align-items: start }
.notation-help { border: 0 }
.notation-help dl { display: grid; grid-template-columns: fit-content(45%) 1fr; gap: .2rem 1.25rem; margin-top: .75rem }
.notation-help dt { font-weight: 600; color: var(--foreground) }
.notation-help dd { margin: 0; color: var(--muted-foreground) }

/* The row builder. Each line has a lead, and then a slot for each size. */
.row-buttons { display: flex; justify-content: end }
.row-dialog { width: fit-content; max-width: calc(100vw - 2rem) }
.row-dialog form > * { min-width: 0 }
.builder { --handle: 2rem; display: grid; gap: .5rem; overflow-x: auto; padding: 3px }
.builder .line { display: flex; align-items: center; gap: .4rem; padding-inline-start: var(--handle) }
.builder .line:has(.field-error) { align-items: start }
.builder .field-error { font-size: .7rem; line-height: 1.2 }
.builder .lead { flex: none; width: 14rem }
.builder .slot { flex: none; width: 4.25rem; text-align: center; font-variant-numeric: tabular-nums }
.builder .slot input:not([type=checkbox]), .builder select { width: 100% }
.builder .slot input { text-align: center; padding-inline: .25rem }
.builder .heading { align-items: end; color: var(--muted-foreground) }
.builder .heading .slot { display: grid; grid-template-columns: 1fr; justify-items: center; gap: .25rem; color: var(--foreground); font-weight: 600; overflow-wrap: anywhere }
.builder li { display: grid; grid-template-columns: var(--handle) auto; gap: 0; padding: 0; border: 0; background: none; box-shadow: none }
.builder .part { --handle: 0rem; display: grid; gap: .35rem }
.builder .repeat { padding-block: .4rem; border-radius: var(--radius); background: var(--muted); box-shadow: -.35rem 0 0 var(--muted), -.5rem 0 0 var(--primary) }
.builder .part > small { contain: inline-size }
.builder [aria-pressed=true] { background: var(--primary); color: var(--primary-foreground) }
.builder .adders { padding-inline-start: var(--handle); --gap: .4rem }
.builder .totals { display: grid; gap: .25rem; padding-top: .75rem; border-top: 1px solid var(--border) }
.builder .totals .line { align-items: baseline }
.builder .totals .lead { color: var(--muted-foreground) }
.builder .totals small { display: block; font-size: .7rem; color: inherit }
.builder .totals .count.failed { display: block; padding-inline: .15rem; white-space: normal }
.repeated-rows { display: grid; grid-template-columns: repeat(2, minmax(0, 1fr)); gap: .75rem; contain: inline-size }
.repeated-rows select { width: 100%; text-overflow: ellipsis }
.repeated-rows + .builder { --handle: 0rem }
/* A long row wraps, and doesn't widen the dialog. */
.row-dialog .preview, .row-dialog .alert { contain: inline-size }
.preview { max-width: none; padding: .6rem .75rem; border-radius: var(--radius); background: var(--muted) }

/* The sizes */
.tiles { display: grid; grid-template-columns: repeat(auto-fill, minmax(8.25rem, 1fr)); gap: .6rem; margin-block: 1.5rem }
.tile {
  display: grid; justify-items: start; align-content: start; gap: .2rem; padding: .7rem .8rem;
  border: 1px solid var(--border); border-radius: var(--radius); background: var(--card);
  color: inherit; text-decoration: none;
}
.tile:hover { border-color: var(--primary) }
.tile[aria-current] { border-color: var(--primary); box-shadow: 0 0 0 1px var(--primary) }
.tile strong { font: 600 1.15rem var(--font-heading); overflow-wrap: anywhere }
.tile small { color: var(--muted-foreground) }
.tile .badge { margin-top: .2rem }
.tile:not(.all) { grid-template-columns: minmax(0, 1fr) 2.5rem }
.tile small, .tile .badge { grid-column: 1 / -1 }
.tile.all { align-content: center; background: none }

.shape { width: 100%; height: auto }
.shape .fabric { fill: var(--primary); opacity: .85 }
.shape .failed-row { fill: var(--destructive); stroke: var(--destructive); stroke-width: 1.5px; vector-effect: non-scaling-stroke }
.shape pattern path { fill: none; stroke: var(--card); stroke-width: 5; stroke-linecap: round; opacity: .45 }
.shape-card { margin: 0 }

.size-columns { display: grid; grid-template-columns: minmax(0, 1fr); gap: 2rem; align-items: start }
@media screen and (min-width: 56rem) {
  .size-columns { grid-template-columns: minmax(0, 1fr) 20rem }
  .size-columns aside { position: sticky; top: 4.5rem }
}
.problem { max-width: none }
.review-note { display: grid; gap: .3rem }
.review-note time { color: var(--muted-foreground) }
blockquote { margin: 0; padding: 0; border: 0; color: inherit; white-space: pre-line; overflow-wrap: anywhere }
@media print { .decision, .typed-rows, .row-buttons, .pattern-header .row { display: none } }

/* A text as it was, and as it is now */
.text-change dl { display: grid; grid-template-columns: 2.25rem minmax(0, 1fr); gap: .15rem .5rem; align-items: baseline; margin: .15rem 0 0 }
.text-change dt { color: var(--muted-foreground); font-size: .85rem; font-weight: normal }
.text-change :is(dd, p) { margin: 0; max-width: none; white-space: pre-wrap; overflow-wrap: anywhere }
/* A line through a digit would make it hard to read. */
.text-change :is(del, ins) { text-decoration: none }
.text-change del { background: color-mix(in oklab, var(--destructive) 16%, transparent) }
.text-change ins { background: color-mix(in oklab, var(--success) 20%, transparent) }

/* The chart */
.pattern-link { display: block; font: 600 1.05rem var(--font-heading); color: inherit; text-decoration: none; overflow-wrap: anywhere }
.pattern-link:hover { text-decoration: underline }
.swatches { display: flex; flex-wrap: wrap; gap: .3rem; padding-block: .25rem }
.swatch {
  display: grid; justify-items: center; align-content: center; gap: .1rem;
  min-width: 2.9rem; height: 2.9rem; padding: 0 .4rem; border-radius: .4rem;
  font-size: .78rem; font-weight: 600; text-decoration: none;
}
.swatch svg { width: 1rem; height: 1rem }
.swatch:hover { box-shadow: 0 0 0 2px var(--primary) }
.stats { margin-bottom: 2rem }
.legend { --gap: .4rem }

/* The history */
.comment, .history { max-width: 48rem }
.history { display: grid; gap: 1rem; margin: 1rem 0 0; padding: 0; list-style: none; isolation: isolate }
.history li { display: grid; grid-template-columns: auto minmax(0, 1fr) auto; gap: .75rem; align-items: start }
.history li p, .history blockquote { margin: 0 }
.details-change { --gap: .5rem; margin-top: .35rem }
.history .deed, .history time { padding-top: .35rem }
.byline { display: flex; align-items: baseline; gap: .5rem }
.byline .deed { overflow-wrap: anywhere }
/* It's solid and on top, so that accents which are piled up in a name or a comment can't cover it. */
.byline .badge { flex: none; z-index: 1; background: var(--primary); color: var(--primary-foreground) }

/* Phones */
@media (max-width: 40rem) {
  .tiles { grid-template-columns: repeat(3, 1fr); gap: .4rem }
  .tile { padding: .5rem }
  .tile .badge svg { display: none }
  .tile:not(.all) { grid-template-columns: minmax(0, 1fr) 1.75rem }

  .chart .sizes-cell { order: 1; flex-basis: 100%; grid-column: 1 / -1 }

  .count-table td.wrap, .count-table .count-cell { min-width: 0 }
  .one-size :is(th, td) { padding-inline: .3rem; min-width: 0 }
  .all-sizes tbody tr { display: flex; flex-wrap: wrap; position: relative; gap: .3rem 1rem }
  .all-sizes :is(td.wrap, td.count-cell) { display: block; padding-inline: 0; text-align: start }
  .all-sizes td.wrap { flex: 1 1 100% }
  .all-sizes td.count-cell { flex: none; width: auto; min-width: 3.2rem }
  .all-sizes td.count-cell::before { display: block; position: static; float: none; width: auto; margin: 0 }
  .all-sizes tbody tr:has(.repeated) { padding-inline-start: .9rem }
  .all-sizes td:has(.repeated) { position: static }
  .all-sizes td.wrap::before { display: none }
  .all-sizes .number-cell [id^=row]::before { content: "Row " }

  .row-dialog { width: 100%; max-width: calc(100vw - .5rem); padding-inline: .5rem }
  .builder .line { gap: .2rem }
  .builder .lead { width: 5.5rem; font-size: .8rem; --gap: .2rem }
  .builder .slot { width: 2.75rem; font-size: .85rem }
  .builder .adders { max-width: 82vw }
  .builder .line > .icon { width: 1.75rem; min-width: 0; padding-inline: 0 }
}
