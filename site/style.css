@import "stet/look";

@palette { color: #e2ad4b; gray: warm }

:root {
  --font-heading: "Iowan Old Style", "Palatino Linotype", Palatino, Georgia, "Liberation Serif", serif;
  --brass: #f0c873;
  --cream: #fbf0d2;
  --mahogany: #24130e;

  /* One color for each verdict, which the keys, the whistles and the log all use. */
  --in-tune: #ffd45e;
  --cold: #8fd3f4;
  --sagging: #ff8a4c;
  --sputtering: #45c4a0;
  --choked: #c58bd6;
}

[data-verdict="in_tune"] { --verdict: var(--in-tune); }
[data-verdict="cold"] { --verdict: var(--cold); }
[data-verdict="sagging"] { --verdict: var(--sagging); }
[data-verdict="sputtering"] { --verdict: var(--sputtering); }
[data-verdict="choked"] { --verdict: var(--choked); }

dialog { border: 1px solid #8a6430; --popover: var(--mahogany); --accent: #3d1f15; --muted: #3d1f15; }
dialog h2, dialog h3 { font-family: var(--font-heading); overflow-wrap: anywhere; }

body { background: var(--mahogany); }

main {
  display: grid;
  grid-template: minmax(200px, 1fr) auto / minmax(0, 1fr);
  min-height: 100dvh;
  max-width: none;
  margin: 0;
  padding: 0;
}

.stage {
  position: relative;
  container-type: size;
  overflow: hidden;
  background: #11122e;
}

.stage > header {
  position: absolute;
  inset: 14px 12px auto;
  text-align: center;
}

h1 {
  margin: 0;
  color: var(--brass);
  font: 700 clamp(1.3rem, 3vw, 2.4rem) / 1.15 var(--font-heading);
  letter-spacing: 0.02em;
  text-shadow: 0 2px 0 #5a1512, 0 0 3px #0c0e29, 0 0 10px #0c0e29, 0 0 22px #0c0e29;
}

.console {
  display: grid;
  grid-template-columns: minmax(0, 1fr);
  gap: 10px;
  padding: 12px max(12px, 50% - 620px) 10px;
  border-top: 3px solid #b98a3a;
  background: linear-gradient(#3d1f15, var(--mahogany));
}

.advice {
  width: fit-content;
  margin: 6px auto 0;
  padding: 3px 14px;
  border-radius: 14px;
  background: #0c0e29d9;
  color: var(--cream);
  font: italic 1.05rem / 1.35 var(--font-heading);
}

/* The gauge in the picture is too small to read on a phone, so the figure is repeated. */
.pocket-gauge { display: none; margin: 6px 0 0; color: var(--brass); font: 700 1.3rem var(--font-heading); }

@media (max-width: 640px) {
  main { grid-template-rows: minmax(260px, 1fr) auto; }
  .pocket-gauge { display: block; }
  .advice { min-height: 2.7em; font-size: 0.95rem; }
}

@media (max-height: 520px) and (min-width: 641px) {
  .stage > header { top: 2px; }
  h1 { font-size: 1.1rem; }
  .advice { margin-top: 0; padding-block: 0; font-size: 0.85rem; }
  .console { gap: 6px; padding-top: 6px; }
}
