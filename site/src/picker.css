nav {
  display: flex;
  gap: 4px;
  min-width: 0;
}

/* Each crypt's button is shaped like an arch. */
button {
  display: grid;
  flex: 1;
  place-content: center;
  place-items: center;
  gap: 2px;
  width: 42px;
  min-width: 0;
  height: 46px;
  padding: 4px 0 0;
  border: 1px solid #40373f;
  border-radius: 21px 21px 4px 4px;
  background: #1d1822;
  color: var(--parchment);
  font-size: 1.05rem;
  font-variant-numeric: lining-nums;
  line-height: 1;
}

button:hover { background: #2e2630; }

button[aria-current="true"] {
  border-color: var(--candle);
  background: #42301b;
}

.stars {
  color: #5c5260;
  font-size: var(--star-size, 10px);
  line-height: 1;
  white-space: nowrap;
}

.earned {
  color: var(--candle);
  text-shadow: 0 0 0.4em #f3a83f88;
}

/* With forced colors every star has one color, so its shape has to say whether it's earned. */
@media (forced-colors: active) {
  .stars, .earned { color: inherit; text-shadow: none; }
  .stars > :not(.earned) { display: inline-block; font-size: 0; }
  .stars > :not(.earned)::before { content: "☆"; font-size: var(--star-size, 10px); }
}

button :global(svg) {
  width: 1em;
  height: 1em;
  margin: 0;
}

/* Where one row would be too fine for a finger, there are two. style.css leaves room for them. */
@media (max-width: 460px), (max-width: 760px) and (orientation: landscape) {
  nav {
    display: grid;
    flex: 1 0 auto;
    grid-template-columns: repeat(7, minmax(24px, 1fr));
    gap: 2px 4px;
  }

  button { width: auto; height: 34px; min-height: 0; gap: 0; padding: 2px 0 0; font-size: 0.9rem; }
}

@media (max-width: 460px) and (max-height: 540px) {
  button { height: 30px; }
}

@media (max-width: 760px) and (orientation: landscape) {
  button { height: 26px; font-size: 0.8rem; --star-size: 8px; }
}
