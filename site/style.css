@import "stet/look";

/* The green of a chamber's benches, on the warm grays of paper. */
@palette { color: #1d5c46; gray: warm }

:root {
  --font-serif: Charter, "Iowan Old Style", Georgia, "Liberation Serif", serif;
  --font-heading: var(--font-serif);
  --radius: 6px;
}

/* ## The frame */

h2, h3 { font-family: var(--font-serif) }
h2 { font-size: 1.3rem }
main > hgroup { margin-bottom: 1.5rem }
.empty { max-width: none; border: 1px dashed var(--border); border-radius: var(--radius) }
main > .alert { max-width: none }
.columns { align-items: start; --gap: 2rem; --column-width: 19rem }
.columns > * { --gap: 1rem }
.list small { white-space: normal }
.form-card { max-width: 28rem }
.form-dialog { width: 38rem; text-align: start; white-space: normal }

.sign-in { width: 100%; max-width: 24rem; margin-inline: auto }
.signed-out { visibility: hidden }
.sign-in-again { width: 26rem; border: 0; background: none; box-shadow: none }
.sign-in-again[open] { display: grid; gap: 1rem }
.sign-in-again > .row { order: -1 }
.sign-in-again::backdrop { background: var(--background) }

.date-tile {
  display: grid;
  flex: none;
  width: 3rem;
  overflow: hidden;
  border: 1px solid var(--border);
  border-radius: var(--radius);
  background: var(--card);
  text-align: center;
}
.date-tile span {
  background: var(--primary);
  color: var(--primary-foreground);
  font-size: 0.7rem;
  text-transform: uppercase;
}
.date-tile b { font: 700 1.25rem/1.5 var(--font-serif) }

/* ## A question, which looks the same wherever it's shown */

.question { display: grid; flex: 1; gap: 0.5rem; min-width: 0; overflow-wrap: anywhere }
.question > :not(dialog), .question :is(.answer, .alert) p { max-width: none; margin-block: 0 }
.question > h3 { margin-bottom: -0.375rem; font-size: 1.2rem }
.byline { color: var(--muted-foreground); font-size: 0.875rem }
.byline b { color: var(--foreground); font-weight: 600 }
.wording { font: 1.0625rem/1.5 var(--font-serif); white-space: pre-line }
.withdrawn :is(h3, .wording) { color: var(--muted-foreground); text-decoration: line-through 1px }
.result, .standing { --gap: 0.5rem }
.result .byline + .byline { flex-basis: 100% }
.standing { flex: 1 1 auto; max-width: none; margin: 0; font-size: 0.875rem }
.numeral {
  min-width: 1.75rem;
  color: var(--primary-text);
  font: 700 1.5rem/1.1 var(--font-serif);
  font-variant-numeric: lining-nums tabular-nums;
}
.answer {
  display: grid;
  gap: 0.25rem;
  padding: 0.75rem 1rem;
  border-radius: var(--radius);
  background: color-mix(in srgb, var(--primary-text) 7%, transparent);
}

/* A table in an answer scrolls sideways if it has to, so that no figure is split over two lines.
   The shadow shows that there's more, and the first layer covers it when there isn't. */
.pasted {
  contain: inline-size;
  overflow-x: auto;
  background:
    linear-gradient(color-mix(in srgb, var(--primary-text) 7%, var(--card)) 0 0)
      right / 1rem no-repeat local,
    linear-gradient(to right, transparent, var(--muted-foreground)) right / 0.625rem no-repeat;
}
.pasted table {
  width: auto;
  margin: 0;
  border-spacing: 1px;
  font: 1rem/1.4 var(--font-serif);
  font-variant-numeric: lining-nums tabular-nums;
}
.pasted td {
  max-width: 24rem;
  padding: 0.25em 0.5em;
  border: 0;
  outline: 1px solid var(--border);
  overflow-wrap: break-word;
  vertical-align: top;
}

/* Paper can't scroll, so many columns get smaller type. Unlike a table, a grid gives the narrow
   columns all the room that they need before it widens the rest. */
@media print {
  .pasted { overflow-x: visible; background: none }
  .pasted table {
    display: grid;
    grid-template-columns: repeat(var(--columns), auto);
    justify-content: start;
    gap: 1px;
    padding: 1px;
    font-size: min(1rem, 15vw / var(--columns));
  }
  .pasted :is(tbody, tr) { display: contents }
  .pasted td { max-width: none; overflow-wrap: anywhere }
  .pasted td:first-child { grid-column: 1 }
}

.also-asked {
  display: grid;
  gap: 0.125rem;
  padding-inline-start: 0.75rem;
  border-inline-start: 3px solid var(--warning);
  font-size: 0.875rem;
  font-weight: 400;
}
.also-asked ul, .also-asked li { margin: 0; padding: 0; list-style: none }

/* ## A paper, or the draft of one, which is a sheet with its numbers down the margin */

.entries { margin-block: 0; padding: 0; list-style: none }
.entries > li { display: flex; gap: 0.75rem; margin: 0; padding-block: 1.25rem }
.entries > li { border-top: 1px solid var(--border); break-inside: avoid; scroll-margin-top: 4rem }
.entries > li:target .numeral { text-decoration: underline 3px; text-underline-offset: 0.3em }
.sheet {
  display: grid;
  gap: 1.25rem;
  padding: clamp(1rem, 4vw, 2.5rem);
  border: 1px solid var(--border);
  border-radius: var(--radius);
  background: var(--card);
}
.sheet.entries { gap: 0; padding-block: 0.5rem }
.sheet.entries > li:first-child { border-top: 0 }
main > .paper.paper { width: 100%; max-width: 50rem; margin-inline: auto }

.masthead {
  display: grid;
  justify-items: center;
  gap: 0.5rem;
  padding-bottom: 1.25rem;
  border-bottom: 4px double var(--primary-text);
  text-align: center;
}
.masthead > svg { width: 2.25rem; height: 2.25rem; color: var(--primary-text) }
.masthead h1 { font-size: clamp(1.5rem, 5vw, 2.25rem) }
.masthead .eyebrow {
  color: var(--primary-text);
  font-size: 0.8125rem;
  font-weight: 600;
  letter-spacing: 0.12em;
  text-transform: uppercase;
}
.attending { display: flex; flex-wrap: wrap; justify-content: center; gap: 0.5rem 2.5rem }
.attending { margin: 0; padding: 0; list-style: none }
.attending li { display: grid; margin: 0; text-align: center }
.attending small { color: var(--muted-foreground) }
.written .numeral { display: none }
.colophon { max-width: none; text-align: center }

@media print {
  .shell > header, nav.paper { display: none }
  .sheet { padding: 0; border: 0; background: none }
}

/* ## A member's questions */

.cards { display: grid; gap: 0.5rem; margin: 0; padding: 0; list-style: none }
.cards > li, .ranking > li { margin: 0; padding: 1rem 1rem 0.75rem }
.ranking > li { padding-inline-start: 0.25rem }
.ranking > li, .ranking > li > div { align-items: start }
.ranking .numeral { min-width: 1.25rem }
.own-questions > h2:not(:first-child) { margin-top: 1rem }
.own-questions > .muted { margin-top: -0.75rem }

/* ## The clerk's screens */

.open-paper { --gap: 0.75rem }
.open-paper hgroup { flex: 1 1 12rem }
.answer-form { display: grid; grid-template-columns: 1fr auto; align-items: start; gap: 0.5rem }
.answer-form > p { grid-column: 1 / -1 }
.pooled { gap: 0.125rem; min-width: min(22rem, 100%); padding-block: 0.375rem; white-space: normal }
.pooled p { font-weight: 400 }
.pooled > .also-asked { margin-top: 0.375rem }
.pool-actions { display: grid; justify-items: end }

/* ## The archive and the turns */

.search, .search ~ .sheet { max-width: 50rem }
.search input { flex: 1; width: auto; min-width: 12rem }
.source { order: -1 }

.principles { margin-bottom: 1.5rem; padding: 0; list-style: none; --column-width: 15rem }
.principles li { margin: 0; padding-top: 0.75rem; border-top: 2px solid var(--primary-text) }
.principles b { display: block; font: 700 1.125rem/1.5 var(--font-serif) }
.named { display: grid; padding-block: 0.25rem }
.named small { color: var(--muted-foreground) }
.gauge { display: inline-flex; align-items: center; gap: 0.75rem }
.gauge > span { width: 12rem; border-radius: 1rem; background: var(--muted) }
.gauge i { display: block; height: 0.5rem; border-radius: 1rem; background: var(--primary-text) }
.gauge b { min-width: 2ch }
