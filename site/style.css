@import "stet/look";

/* The build works out the page's colors from this one. */
@palette { color: #5647b8; gray: warm }

:root {
  --radius: 10px;
  --font-size: 0.9375rem;
  --font-heading: "Iowan Old Style", Charter, Georgia, "Liberation Serif", serif;
}

h1 { font-size: 2rem }
h2 { font-family: var(--font-heading); font-size: 1.4rem }
[role=combobox] { width: 100% }
.flow > .stats { margin-block: 1.75rem }
.list > li { align-items: center }

.own-account a { color: inherit; text-decoration: none }
.panels { --column-width: 22rem; align-items: start }
.short-form { max-width: 28rem }
.wide-form, .wide-form input, .alert { max-width: none }

.who { display: flex; flex-direction: row; align-items: center; gap: 0.75rem; min-width: 0 }
.who > div { display: grid; min-width: 0; overflow-wrap: anywhere }
[role=option] .who { flex: 1; padding-block: 0.3rem }
.who b { font-weight: 600 }
.who small { color: var(--muted-foreground); font-weight: 400 }

/* A table pulls a badge toward the start of its cell, and so over any text before it. */
.badge.beside { margin-inline-start: 0.35rem }

@media print { .own-account, .screen-only { display: none } }

/* Signing in */
.welcome {
  display: grid;
  grid-template-columns: repeat(auto-fit, minmax(min(20rem, 100%), 1fr));
  gap: 2.5rem;
  place-content: center;
  align-items: center;
  max-width: 60rem;
  min-height: 100dvh;
  margin-inline: auto;
  padding: 1.5rem;
}
.wordmark { color: var(--primary-text); font-size: 1.2rem; font-weight: 600 }
.tagline { font: 600 clamp(2rem, 5vw, 3.2rem) / 1.1 var(--font-heading) }
.sign-in { width: 100%; max-width: 24rem; margin-inline: auto }
.signed-out { visibility: hidden }
.sign-in-again { width: 26rem; border: 0; background: none; box-shadow: none }
.sign-in-again[open] { display: grid; gap: 1rem }
.sign-in-again > .row { order: -1 }
.sign-in-again::backdrop { background: var(--background) }

/* Importing the staff list. Only the middle scrolls, so the buttons stay in view. */
.import { width: 60rem; max-width: calc(100% - 1.5rem); margin-top: 1.2rem }
.import[open] { display: flex; flex-direction: column }
.import > footer { margin: 0; padding-top: 1rem; border-top: 1px solid var(--border) }
.import-body { margin-inline: -0.25rem; padding: 0.25rem; overflow-y: auto; overflow-wrap: anywhere }
.import-body > * { flex: none }
.import .stats { grid-template-columns: repeat(auto-fit, minmax(5rem, 1fr)); gap: 1rem }
.import tr:has(.danger) { --row-background: color-mix(in srgb, var(--destructive) 8%, var(--background)) }

/* A review's stages and plan */
.stages { display: grid; grid-template-columns: repeat(3, 1fr); gap: 0.5rem; padding: 0.75rem 0 0; list-style: none }
.stages li { display: grid; align-content: start; margin: 0; color: var(--muted-foreground) }
.stages li::before { content: ""; height: 6px; margin-bottom: 0.5rem; border-radius: 3px; background: var(--border) }
.stages b { font-weight: 600 }
.stages .passed::before { background: color-mix(in srgb, var(--primary) 40%, transparent) }
.stages [aria-current]::before { background: var(--primary) }
.stages [aria-current] b { color: var(--primary-text) }
.year { max-width: 8rem }
.plan-settings { display: grid; grid-template-columns: repeat(auto-fit, minmax(11rem, 1fr)); gap: 1rem; align-items: start }
.skill-fields { display: grid; grid-template-columns: 1fr 3fr auto; gap: 0.5rem }
.skill-fields input { width: 100% }

@media (width < 40rem) {
  .skill-fields { grid-template-columns: 1fr auto; margin-bottom: 0.5rem }
  .skill-fields > :nth-child(2) { grid-area: 2 / 1 }
}

/* Approving */
.slate { display: grid; grid-template-columns: 14rem 1fr; gap: 1rem 2rem; align-items: start }
.slate > * { margin: 0 }
.slate > .stack { --gap: 0.6rem; align-items: start; justify-items: start }
.slate li { display: grid; grid-template-columns: 1fr 10rem 11rem; gap: 0.5rem 1rem }
.decision { --gap: 0.4rem; justify-content: end; flex-wrap: nowrap }
.load { display: grid; gap: 0.25rem; width: 10rem; max-width: 100%; color: var(--muted-foreground) }
td .load { display: inline-grid; padding-top: 0.4rem; vertical-align: middle }
.slots { display: flex; gap: 2px; height: 8px }
.slots i { flex: 1; border-radius: 2px; background: var(--border) }
.slots .taken { background: var(--primary) }
.full .taken { background: var(--destructive) }

@media (width < 56rem) { .slate { grid-template-columns: 1fr } }

@media (width < 40rem) {
  .slate li { grid-template-columns: minmax(0, 1fr) auto }
  .slate li .who { grid-column: 1 / -1 }
}

/* Rating */
.question {
  display: grid;
  grid-template-columns: minmax(12rem, 1fr) minmax(0, 38rem);
  gap: 0.6rem 2rem;
  align-items: center;
  margin: 0;
  padding: 1rem 0;
  border: 0;
  border-bottom: 1px solid var(--border);
  border-radius: 0;
}
.question:last-child { border: 0 }
.question b { font-weight: 600 }
.scale { display: grid; grid-template-columns: repeat(5, 1fr) 1.2fr; gap: 0.35rem }
.scale label {
  position: relative;
  display: flex;
  flex-direction: column;
  gap: 0;
  align-items: center;
  justify-content: center;
  padding: 0.5rem 0.1rem;
  border: 1px solid var(--input);
  border-radius: var(--radius);
  text-align: center;
}
.scale input { position: absolute; inset: 0; width: 100%; height: 100%; margin: 0; border-radius: 0; opacity: 0 }
.scale span { margin: 0; font-size: 0.75rem }
.scale label:last-of-type { border-style: dashed }
.scale label:has(:enabled:hover) { background: var(--accent) }
.scale label:has(:focus-visible) { outline: 2px solid var(--ring); outline-offset: 2px }
.scale label:has(:disabled) { opacity: 0.6 }
.question .scale label:has(:checked) { border-color: var(--primary); background: var(--primary); color: var(--primary-foreground) }

@media (width < 48rem) {
  .question { grid-template-columns: 1fr }
  .scale { grid-template-columns: repeat(5, 1fr) }
  .scale label:last-of-type { flex-direction: row; grid-column: 1 / -1; gap: 0.5rem; align-items: baseline }
}

/* Reports */
.blind_spot { --finding: light-dark(#b4430f, #fb9a5b) }
.hidden_strength { --finding: light-dark(#0f766e, #5fd4c4) }
.mixed-note { display: block; color: var(--primary-text); white-space: nowrap }
.share-note { max-width: 21rem }
.summary dd:first-of-type { color: var(--finding, inherit) }
.how-to-read { --column-width: 14rem; color: var(--muted-foreground); font-size: 0.9rem }
.how-to-read b { color: var(--foreground) }

/* Forced colors, as in Windows' contrast themes, drop any background that isn't a system color. */
@media screen and (forced-colors: active) {
  .stages li::before, progress { box-sizing: border-box; border: 1px solid CanvasText }
  .slots i { border-block: 1px solid CanvasText }
  .stages [aria-current]::before, .slots .taken { background: CanvasText }
  progress::-webkit-progress-value { background: CanvasText }
  progress::-moz-progress-bar { background: CanvasText }

  /* If it adjusted this, the browser would put a patch of the page's color behind the words. */
  .question .scale label:has(:checked) {
    forced-color-adjust: none;
    border-color: Highlight;
    outline-color: CanvasText;
    background: Highlight;
    color: HighlightText;
    opacity: 1;
  }
}
