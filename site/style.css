@import "stet/look";

@palette { color: #e9ac4c; gray: warm }

:root {
  --font-sans: "Iowan Old Style", "Palatino Linotype", Palatino, Georgia, "Liberation Serif", serif;
  --font-heading: var(--font-sans);
  --font-size: 17px;
  --candle: #f3c877;
  --parchment: #efe4cd;

  /* This is the height of everything above and below the picture. */
  --surround: 200px;

  /* This is how much more the crypts' buttons need when they take two rows. */
  --second-row: 0px;
}

body {
  background: radial-gradient(ellipse at 50% 30%, #1f1a26, #0d0b11 75%) fixed;
  color: var(--parchment);
}

/* The page is as wide as it can be with all of the picture and its controls in the window. */
main {
  display: grid;
  grid-template-columns: minmax(0, 1fr);
  align-content: center;
  gap: 10px;
  width: min(100% - 24px, max((100dvh - var(--surround)) * 1200 / 620, 850px), 1600px);
  min-height: 100dvh;
  margin-inline: auto;
  padding: 8px 0;
  background: none;
  color: inherit;
}

main > header {
  display: flex;
  align-items: center;
  justify-content: space-between;
  gap: 10px 12px;
}

hgroup { flex-shrink: 0; }

hgroup p {
  margin: 0;
  color: #cbbda4;
  font-style: italic;
  line-height: 1.2;
}

h1 {
  margin: 0;
  color: var(--candle);
  font-size: 1.6rem;
  line-height: 1.1;
}

.stage {
  position: relative;
  container-type: inline-size;
  aspect-ratio: 1200 / 620;
  overflow: hidden;
  border-radius: 10px;
  box-shadow: 0 0 0 1px #3a3140, 0 12px 40px #0009;
}

.stage canvas {
  position: absolute;
  inset: 0;
  width: 100%;
  height: 100%;
}

/* It lies across the vaults, which are below the yard and above every band. */
.banner {
  position: absolute;
  top: 25%;
  left: 50%;
  display: grid;
  width: max-content;
  max-width: 92%;
  padding: 0.6em 1.4em 0.7em;
  border: 1px solid #8a6f45;
  border-radius: 10px;
  background: #17121be6;
  font-size: clamp(0.7rem, 1.5cqw, 1.3rem);
  text-align: center;
  translate: -50%;
  pointer-events: none;
}

.banner strong {
  color: var(--candle);
  font-size: 1.45em;
}

/* In a small picture it closes up, so that its words can stay large enough to read. */
@container (max-width: 640px) {
  .banner { max-width: 98%; padding: 0.2em 0.5em 0.3em; border-radius: 6px; line-height: 1.15; }
  .banner strong { font-size: 1.25em; }
}

@container (max-width: 340px) {
  .banner { display: block; font-size: min(0.7rem, 4.2cqw); }
  .banner strong { margin-inline-end: 0.5em; font-size: 1em; }
}

.handle {
  cursor: pointer;
  touch-action: none;
  user-select: none;
  -webkit-user-select: none;
  -webkit-touch-callout: none;
  -webkit-tap-highlight-color: transparent;
}

.caption {
  margin: 0;
  font-size: 1.1rem;
  font-style: italic;
  text-align: center;
}

main > footer {
  display: grid;
  grid-template-columns: 1fr auto 1fr;
  align-items: center;
  gap: 12px 32px;
  min-height: 66px;
}

.levers {
  display: grid;
  grid-template-columns: auto 1fr;
  gap: 8px;
}

button.big {
  width: 15rem;
  height: 58px;
  border: 0;
  border-radius: 12px;
  background: linear-gradient(#f6cf82, #d9973a);
  box-shadow: 0 4px 0 #7d5118;
  color: #2b1a06;
  font-size: 1.3rem;
  font-weight: 700;
}

button.big[aria-pressed="true"] {
  background: linear-gradient(#a5e4f2, #48a9c9);
  box-shadow: 0 1px 0 #1a5878, 0 0 26px #48a9c977;
  translate: 0 3px;
}

dialog {
  border: 1px solid #6a5537;
  background: #1b1620;
  color: var(--parchment);
}

dialog p {
  color: inherit;
  text-wrap: pretty;
}

dialog h2 {
  outline: none;
  color: var(--candle);
  font-size: 1.6rem;
}

dialog.verdict {
  --star-size: 2.8rem;
  width: 26rem;
  padding: 2rem 1.5rem 1.5rem;
  border-radius: 50% 50% 12px 12px / 90px 90px 12px 12px;
  text-align: center;
}

dialog.verdict::backdrop {
  background: #0005;
  backdrop-filter: none;
}

.verdict .record { color: #8ff0a8; }
.verdict .unsaved { color: #ff8f78; }
.verdict .row { justify-content: center; }

.toolbar { display: flex; }

dialog.help { width: 48rem; }

.help ul {
  padding: 0;
  list-style: none;
}

.help li span {
  display: inline-block;
  width: 2em;
  text-align: center;
}

.too-shallow { color: rgb(255 200 90); }
.clear { color: rgb(120 240 150); }
.too-high { color: rgb(255 110 95); }

.turn-hint { display: none; }

@media (max-width: 1000px), (max-height: 700px) {
  main > footer { grid-template-columns: 3fr auto 2fr; column-gap: 16px; }
  button.big { width: 11rem; }
}

/* The figures share their row with both buttons. */
@media (orientation: landscape) { main > footer { --figure-size: min(1.35rem, 2.4vw); } }

@media (max-width: 460px) { main { --second-row: 24px; } }

@media (max-width: 760px) and (orientation: landscape) {
  main { --second-row: 8px; }
  hgroup { flex-shrink: 1; }
}

/* On a phone that's upright, the button goes at the bottom, under the thumb. */
@media (max-width: 860px) and (orientation: portrait) {
  main { gap: 16px; --upright-surround: 490px; }
  main > .handle {
    width: clamp(240px, (100dvh - var(--upright-surround) - var(--second-row)) * 1200 / 620, 100%);
    margin-inline: auto;
  }

  h1 { font-size: 1.2rem; }
  main > header { flex-wrap: wrap; column-gap: 0; }
  main > header nav { order: 1; width: 100%; }
  main > footer { grid-template-columns: minmax(0, 1fr); }
  .levers { order: 1; }
  button.big { width: 100%; height: 104px; }
  .toolbar button { width: 34px; min-width: 0; padding: 0; }
  .stage { margin-inline: -12px; border-radius: 0; }
  .caption { min-height: 2lh; font-size: 0.95rem; }
  .turn-hint { display: block; margin: 0; font-size: 0.8rem; text-align: center; }
}

/* If it's short too, everything closes up to leave room for the picture. */
@media (max-height: 660px) and (orientation: portrait),
  (max-height: 684px) and (max-width: 460px) and (orientation: portrait) {
  main { gap: 6px; --upright-surround: 340px; }
  h1 { font-size: 0.95rem; }
  hgroup p, .caption { font-size: 0.85rem; }
  main > footer { grid-template-columns: 3fr 2fr; gap: 6px; --figure-size: 0.8rem; }
  .levers { grid-column: 1 / -1; }
  button.big { height: 64px; }
  .turn-hint { display: none; }
}

/* In a low window, such as a phone on its side, the controls go beside the picture. */
@media (max-height: 640px) and (orientation: landscape) {
  main {
    grid-template-columns: minmax(0, calc((100dvh - 92px - var(--second-row)) * 1200 / 620)) 204px;
    justify-content: center;
    gap: 4px 10px;
    width: calc(100% - 16px);
    padding: 4px 0;
  }

  h1 { font-size: 1.05rem; }
  hgroup p, .caption { font-size: 0.85rem; }
  main > header { white-space: nowrap; }
  main > header, .caption { grid-column: 1 / -1; }
  main > footer { grid-area: 2 / 2; grid-template-columns: minmax(0, 1fr); --figure-size: 0.85rem; }
  .levers { order: 1; }
  button.big { width: 100%; height: 100px; white-space: normal; }
  .toolbar button { width: 34px; min-width: 0; padding: 0; }
}
