@import "stet/look";

/* The green of a chamber's benches, on the warm grays of paper. */
@palette { color: #1d5c46; gray: warm }

:root {
  --font-serif: Charter, "Iowan Old Style", Georgia, "Liberation Serif", serif;
  --font-heading: var(--font-serif);
  --radius: 6px;
}

.columns { align-items: start }
.form-card { max-width: 28rem }
.form-dialog { width: 38rem }

.sign-in { width: 100%; max-width: 24rem; margin-inline: auto }
.signed-out { visibility: hidden }
.sign-in-again { width: 26rem; border: 0; background: none; box-shadow: none }
.sign-in-again[open] { display: grid; gap: 1rem }
.sign-in-again > .row { order: -1 }
.sign-in-again::backdrop { background: var(--background) }

/* A question looks the same wherever it's shown. */
.question { display: grid; gap: 0.375rem; flex: 1; min-width: 0; overflow-wrap: anywhere }
.question h3 { font-size: 1.15rem }
.byline { color: var(--muted-foreground); font-size: 0.875rem }
.wording { font-family: var(--font-serif); font-size: 1.0625rem; line-height: 1.5; white-space: pre-line }
.numeral {
  min-width: 1.75rem;
  color: var(--primary-text);
  font: 700 1.5rem/1.1 var(--font-serif);
  font-variant-numeric: lining-nums tabular-nums;
}

.date-tile {
  display: grid;
  flex: none;
  width: 3rem;
  overflow: hidden;
  border: 1px solid var(--border);
  border-radius: var(--radius);
  background: var(--card);
  text-align: center;
}
.date-tile span { background: var(--primary); color: var(--primary-foreground); font-size: 0.7rem; text-transform: uppercase }
.date-tile b { font: 700 1.25rem/1.5 var(--font-serif) }

/* A paper, or the draft of one, is drawn as a sheet with its numbers down the margin. */
.sheet {
  display: grid;
  gap: 1.25rem;
  padding: clamp(1rem, 4vw, 2.5rem);
  border: 1px solid var(--border);
  border-radius: var(--radius);
  background: var(--card);
}
.entries { margin: 0; padding: 0; list-style: none }
.entries > li { display: flex; gap: 0.75rem; margin: 0; padding-block: 1.25rem; border-top: 1px solid var(--border) }
.byline b { color: var(--foreground); font-weight: 600 }

.paper { width: 100%; max-width: 50rem; margin-inline: auto }
.masthead { display: grid; justify-items: center; gap: 0.5rem; padding-bottom: 1.25rem; border-bottom: 4px double var(--primary-text); text-align: center }
.masthead > svg { width: 2.25rem; height: 2.25rem; color: var(--primary-text) }
.masthead h1 { font-size: clamp(1.5rem, 5vw, 2.25rem) }
.masthead .eyebrow { color: var(--primary-text); font-size: 0.8125rem; font-weight: 600; letter-spacing: 0.12em; text-transform: uppercase }
.attending { display: flex; flex-wrap: wrap; justify-content: center; gap: 0.5rem 2.5rem; margin: 0; padding: 0; list-style: none }
.attending li { display: grid; margin: 0; text-align: center }
.attending small { color: var(--muted-foreground) }
.colophon { text-align: center }
.standing { flex: 1; font-size: 0.875rem; --gap: 0.5rem }
.withdrawn :is(h3, .wording) { color: var(--muted-foreground); text-decoration: line-through; text-decoration-thickness: 1px }

.answer { display: grid; gap: 0.25rem; margin-top: 0.5rem; padding: 0.25rem 0 0.25rem 1rem; border-inline-start: 3px solid var(--primary-text) }
.result { margin-top: 0.25rem; --gap: 0.5rem }
.answer-form { display: grid; grid-template-columns: 1fr auto; align-items: start; gap: 0.5rem; margin-top: 0.5rem }
.answer-form > p { grid-column: 1 / -1 }
.sheet.entries { gap: 0; padding-block: 0.5rem }
.sheet.entries > li:first-child { border-top: 0 }

.pooled { min-width: min(22rem, 100%); gap: 0.125rem; padding-block: 0.375rem; white-space: normal }

.search { max-width: 44rem }
.search input { flex: 1; width: auto; min-width: 12rem }
.source { order: -1 }

.principles { padding: 0; list-style: none; color: var(--muted-foreground); --column-width: 15rem }
.principles li { margin: 0; padding-top: 0.75rem; border-top: 2px solid var(--primary-text) }
.principles b { display: block; color: var(--foreground); font: 700 1.0625rem/1.5 var(--font-serif) }
.named { display: grid; padding-block: 0.25rem }
.named small { color: var(--muted-foreground) }
.gauge { display: grid; grid-template-columns: minmax(6rem, 14rem) 2rem; justify-content: end; align-items: center }
.gauge i { justify-self: end; height: 0.5rem; border-radius: 1rem; background: var(--primary-text) }
