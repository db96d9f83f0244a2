nav {
  display: flex;
  gap: 4px;
}

/* Each crypt's button is shaped like an arch. */
button {
  display: grid;
  flex: 1;
  place-content: center;
  place-items: center;
  gap: 2px;
  width: 42px;
  min-width: 0;
  height: 46px;
  padding: 4px 0 0;
  border: 1px solid #40373f;
  border-radius: 21px 21px 4px 4px;
  background: #1d1822;
  color: var(--parchment);
  font-size: 1.05rem;
  font-variant-numeric: lining-nums;
  line-height: 1;
}

button:hover { background: #2e2630; }

button[aria-current="true"] {
  border-color: var(--candle);
  background: #42301b;
}

.stars {
  color: #5c5260;
  font-size: var(--star-size, 10px);
  line-height: 1;
  white-space: nowrap;
}

.earned {
  color: var(--candle);
  text-shadow: 0 0 0.4em #f3a83f88;
}

button :global(svg) {
  width: 1em;
  height: 1em;
  margin: 0;
}
