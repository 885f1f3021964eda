@import "stet/look";

/* The green of a chamber's benches, on the warm grays of paper. */
@palette { color: #1d5c46; gray: warm }

:root {
  --font-serif: Charter, "Iowan Old Style", Georgia, "Liberation Serif", serif;
  --font-heading: var(--font-serif);
  --radius: 6px;
}

.columns { align-items: start }
.form-card { max-width: 28rem }
.form-dialog { width: 38rem }

.sign-in { width: 100%; max-width: 24rem; margin-inline: auto }
.signed-out { visibility: hidden }
.sign-in-again { width: 26rem; border: 0; background: none; box-shadow: none }
.sign-in-again[open] { display: grid; gap: 1rem }
.sign-in-again > .row { order: -1 }
.sign-in-again::backdrop { background: var(--background) }
