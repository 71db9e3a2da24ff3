@import "stet/look";

/* Each view's own styles are in the .css file beside it. */
@palette { color: #1c5d8c; gray: warm; buttons: ink }

:root {
  --radius: 3px;
  --font-sans: "Helvetica Neue", Helvetica, Arial, "Liberation Sans", sans-serif;
  --font-figures: ui-monospace, "SF Mono", Menlo, Consolas, "Liberation Mono", monospace;
  --bar-height: 3.5rem;
  --bench: light-dark(#efece5, #121110);
  --good: light-dark(#26714f, #5fbf92);
  --held: light-dark(#955d00, #eab04d);
  --spoiled: light-dark(#b0362b, #f0847a);
  --gripper: light-dark(#0b6fb0, #5bb8f0);
  --guide: light-dark(#b8480c, #ff9a5c);
  --held-stripes: repeating-linear-gradient(135deg, #eeb54c 0 3px, #c98a1c 3px 5px);
}

html, body { background: var(--bench); }
html { scroll-padding-top: calc(var(--bar-height) + 1rem); }

.room { display: grid; grid-template-columns: 15.5rem minmax(0, 1fr); align-items: start; }
.room > main {
  display: grid; grid-template-columns: minmax(0, 1fr); gap: 1rem;
  max-width: 84rem; padding: 1.1rem 1.25rem 3rem 1rem;
}

/* The bar's lower edge is a printer's color strip. */
.top-bar {
  grid-column: 1 / -1; position: sticky; top: 0; z-index: 5; min-height: var(--bar-height);
  display: flex; flex-wrap: wrap; gap: 0.4rem 1rem; align-items: center; justify-content: space-between;
  padding: 0.4rem 1.25rem calc(0.4rem + 4px) 1rem;
  background:
    linear-gradient(90deg, #00a3dd 25%, #e0157a 0 50%, #ffd500 0 75%, #1d1d1f 0) 0 100% / 15.5rem 4px no-repeat,
    linear-gradient(#1d1d1f 0 0) 0 100% / 100% 4px no-repeat,
    var(--card);
}
.top-bar .name { display: flex; gap: 0.5rem; align-items: center; font-size: 1.05rem; font-weight: 700; }

.panel { border: 1px solid var(--border); border-radius: var(--radius); background: var(--card); }
.panel :is(h2, h3, p):not(dialog *) { margin-block: 0; }
.caption {
  color: var(--muted-foreground); font-size: 0.72rem; font-weight: 700;
  letter-spacing: 0.08em; text-transform: uppercase;
}

button.correct { flex: none; margin-block: -0.15rem; color: var(--muted-foreground); }
button.correct svg { width: 0.85rem; height: 0.85rem; }
dialog.roomy { width: min(48rem, 100vw - 2rem); max-width: none; }
form { max-width: none; gap: 0.8rem; }
form > footer { justify-content: start; margin: 0; padding: 0; border: 0; }
.fields { display: grid; grid-template-columns: repeat(auto-fill, minmax(7.5rem, 1fr)); gap: 0.7rem 0.9rem; align-items: start; }
.fields.pairs { grid-template-columns: 1fr 1fr; align-items: end; }
.fields:empty { display: none; }
.fields .whole-row { grid-column: 1 / -1; }
.fields :is(input:not([type=checkbox]), select) { width: 100%; min-width: 0; }
.fields .in-line { display: grid; grid-template-columns: auto 9rem; justify-content: start; align-items: center; gap: 0.75rem; }
.fields .in-line select { grid-area: 1 / 2; margin: 0; }
input[inputmode] { font-family: var(--font-figures); }

@media (max-width: 68rem) {
  .room { grid-template-columns: minmax(0, 1fr); }
  .room > main { padding-inline: 1rem; }
  .top-bar { position: static; padding-inline: 1rem; }
}

@media print {
  @page { margin: 14mm; }
  html { font-size: 12px; }
  html, body { background: none; print-color-adjust: exact; }
  .top-bar { display: none; }
  .room { display: block; }
  .room > main { padding: 0; }
}
