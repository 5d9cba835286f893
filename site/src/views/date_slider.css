.slider {
  position: relative;
  height: 2.5rem;
  margin-block: 0.4rem 1.1rem;
  border-bottom: 1px solid var(--input);
  color: var(--muted-foreground);
  font-size: 0.7rem;
  line-height: 1.1rem;
}

.slider span { position: absolute }
svg, input { position: absolute; inset: 0; width: 100%; height: 100% }
.headcount { fill: color-mix(in oklab, var(--era) 22%, transparent); transition: fill 300ms }
.tick { bottom: 0; width: 2px; height: 6px; margin-left: -1px; background: var(--era) }
.year { top: 100%; padding-left: 0.3rem; border-left: 1px solid var(--input) }

.planned {
  inset-block: 0;
  right: 0;
  overflow: hidden;
  border-left: 1px dashed var(--input);
  background: repeating-linear-gradient(-45deg, transparent 0 5px, color-mix(in oklab, var(--background) 60%, transparent) 5px 8px);
  line-height: 2.5rem;
  text-align: center;
}

/* The real slider lies over the graph, and only its thumb shows. */
input { margin: 0 -8px; width: calc(100% + 16px); max-width: none; height: calc(100% + 8px); appearance: none; background: none; cursor: ew-resize }
input { --thumb: radial-gradient(circle at 50% calc(100% - 7px), var(--era) 6.5px, transparent 7px), linear-gradient(var(--era), var(--era)) center / 2px 100% no-repeat }
input::-webkit-slider-runnable-track { height: 100%; background: none }
input::-moz-range-track { background: none }

input::-webkit-slider-thumb {
  width: 16px;
  height: calc(2.5rem + 7px);
  margin: 0;
  border: 0;
  border-radius: 0;
  appearance: none;
  background: var(--thumb);
  box-shadow: none;
}

input::-moz-range-thumb { width: 16px; height: calc(2.5rem + 7px); border: 0; border-radius: 0; background: var(--thumb) }
