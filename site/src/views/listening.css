.candlestick {
  display: flex;
  align-items: end;
  gap: 6px;
  height: 32px;
  line-height: 1.2;
  text-align: right;
}

/* Stet's look lets every paragraph wrap, whatever its parent says. */
.candles, .par { white-space: nowrap; }
.candles { color: var(--foreground); }
.par { font-size: 0.72rem; }

.candle {
  position: relative;
  width: 7px;
  height: 6px;
  border-radius: 2px;
  background: #566089;
  transition: height 1.2s, background-color 1.2s;
}

.candle:first-of-type { margin-left: 4px; }

.candle.lit {
  height: 19px;
  background: #f3e8cf;
}

.candle.lit::before {
  content: "";
  position: absolute;
  inset: -13px 0 auto;
  height: 11px;
  border-radius: 50% 50% 45% 45% / 70% 70% 30% 30%;
  background: linear-gradient(#ffab3d, #fff3c4);
  box-shadow: 0 0 10px 2px #ffab3d77;
  transform-origin: bottom;
}

@media (prefers-reduced-motion: no-preference) {
  .candle.lit::before { animation: flicker 1.3s ease-in-out infinite alternate; }
  .candle.lit:nth-of-type(2n)::before { animation-duration: 0.9s; }
}

@keyframes flicker {
  from { transform: rotate(-5deg) scaleY(0.9); }
  to { transform: rotate(5deg) scaleY(1.08); }
}

.jump {
  display: flex;
  flex-flow: row wrap;
  align-items: center;
  gap: 6px 10px;
}

.jump :global(input) { width: min(8.5rem, 28vw); }

/* The browser would redden the field that the page has just emptied. Only a refusal should. */
.emptied :global(input:user-invalid:not([aria-invalid="true"])) {
  --ring: inherit;
  border-color: var(--input);
}

.emptied :global(input:user-invalid:not([aria-invalid="true"]):focus-visible) { border-color: var(--ring); }

/* There's always room for two lines, so that typing doesn't move the log. */
.aim {
  min-height: 2.4em;
  margin-block: -4px -8px;
  line-height: 1.2;
}

.aim p { flex: 1; }
.forecast { color: var(--foreground); }

.aim, .suspects {
  display: flex;
  align-items: center;
  gap: 8px;
}

.settled { color: var(--success); }
