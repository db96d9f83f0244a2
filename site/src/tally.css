dl, dd { margin: 0; }

dt {
  color: #b3a794;
  font-size: min(0.85rem, var(--figure-size, 1rem) * 0.9);
}

dd {
  font-size: var(--figure-size, 1.35rem);
  font-variant-numeric: lining-nums tabular-nums;
  font-weight: 700;
  line-height: 1.15;
}

.cistern { color: #8fdcf0; }
.cistern.low { color: #ff8f78; }
.in-crypt { color: #519fd6; }
.drain { color: #968fa8; }

.buckets {
  width: 100%;
  max-width: 24rem;
  margin-inline: auto;
}

.buckets dl {
  display: grid;
  grid-template-columns: repeat(4, 1fr);
  gap: 0;
  text-align: center;
}

.buckets dd {
  position: relative;
  color: inherit;
}

.buckets div + div dd::before {
  content: "+";
  position: absolute;
  left: -0.28em;
  color: #7d7368;
  font-weight: 400;
}

.buckets div + .total dd::before { content: "="; }

.shares {
  display: flex;
  height: 6px;
  margin-top: 5px;
  overflow: hidden;
  border-radius: 3px;
}

.shares span { background: currentColor; }

.deliveries {
  display: block;
  text-align: center;
}

.deliveries dd { color: var(--candle); }

.deliveries .best {
  color: #b3a794;
  font-size: 0.8rem;
  font-weight: 400;
}
