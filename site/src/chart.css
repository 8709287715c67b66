.chart { print-color-adjust: exact }
.chart-row {
  display: grid;
  grid-template-columns: 13rem 1fr 11rem;
  gap: 0 2.5rem;
  align-items: center;
  padding-inline: 1rem;
  border-bottom: 1px solid var(--border);
  break-inside: avoid;
}
.chart-row.blind_spot { background: color-mix(in srgb, var(--finding) 8%, transparent) }

.skill, .verdict { display: grid; gap: 0.15rem; justify-items: start; overflow-wrap: anywhere }
.skill { padding-block: 0.5rem }
.skill p { margin: 0; font-size: 0.8rem; line-height: 1.3 }
b { font-weight: 600 }
small { color: var(--muted-foreground) }
.blind_spot .badge, .hidden_strength .badge { background: var(--finding); color: var(--background) }

.legend { --gap: 1rem; flex-wrap: nowrap }
.legend span { display: flex; gap: 0.4rem; align-items: center }
.axis { position: relative; height: 3rem; color: var(--muted-foreground); font-size: 0.75rem }
.axis span { position: absolute; display: grid; justify-items: center; translate: -50% }

/* The background draws a line at each whole score. */
.track {
  position: relative;
  align-self: stretch;
  min-height: 4.75rem;
  border-right: 1px solid var(--border);
  background: linear-gradient(to right, var(--border) 1px, transparent 1px) 0 0 / 25% 100%;
}
.gap { position: absolute; top: 50%; height: 4px; background: var(--finding, var(--input)); translate: 0 -50% }
.mark { position: absolute; top: 50%; translate: -50% -50% }
.mark b { position: absolute; left: 50%; font-size: 0.8rem; white-space: nowrap; translate: -50% }

/* The dot fits inside the ring, so both show when the two views agree. */
.ring { width: 22px; height: 22px; border: 2.5px solid var(--foreground); border-radius: 50%; background: var(--background) }
.ring b { bottom: calc(100% + 2px) }
.dot { z-index: 1; min-width: 13px; height: 13px; border-radius: 7px; background: var(--primary-text) }
.dot b { top: calc(100% + 5px); color: var(--primary-text) }

/* The note hangs below the average, so its track is taller. */
.track.mixed { min-height: 7.5rem }
.note {
  position: absolute;
  top: calc(100% + 5px + 1.25rem);
  left: 50%;
  padding-inline: 0.35rem;
  border-radius: 6px;
  background: color-mix(in srgb, var(--primary) 12%, var(--background));
  color: var(--primary-text);
  font-size: 0.75rem;
  white-space: nowrap;
  translate: -50%;
}

/* Forced colors drop any background that isn't a system color. The dot stays solid, and the ring hollow. */
@media screen and (forced-colors: active) {
  .dot, .gap { background: CanvasText }
  .track { forced-color-adjust: none; --border: GrayText }
  .track > * { forced-color-adjust: auto }
}

@media print { .chart-row { grid-template-columns: 10rem 1fr 9rem; column-gap: 1.75rem } }

@media screen and (width < 56rem) {
  .chart-row { grid-template-columns: 1fr auto; gap: 0.5rem; padding: 0.75rem 0.5rem }
  .heading { padding-bottom: 0 }
  .verdict { justify-items: end }
  .track, .axis { grid-area: 2 / 1 / 3 / 3; margin-inline: 1rem }
}
