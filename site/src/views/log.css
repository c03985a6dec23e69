.log { min-width: 0; font-size: 0.8rem; font-variant-numeric: tabular-nums; }
.log > p { padding: 1.25rem; border: 1px dashed var(--border); border-radius: 14px; text-align: center; }
.log :global([role=tablist]) { gap: 0; margin: 0; }
.log :global([role=tab]) { flex: 0 0 20%; gap: 0.3rem; padding-inline: 0; font-size: 0.78rem; }
.log :global([role=tabpanel]) { margin: 0; padding: 0; }
.log :global(:is(th, td)) { height: auto; padding: 0.35rem 0.4rem; font-size: 0.8rem; }

/* The columns hold still while a pass fills them in. */
.log :global(th) { width: 28%; }
.log :global(th:last-child) { width: 14%; }

b { display: inline-block; width: 0.8rem; color: var(--primary); }
.swatch { width: 0.5rem; height: 0.5rem; border-radius: 50%; }
.curve { display: block; width: 5rem; height: 0.7rem; overflow: visible; }
polyline { fill: none; stroke: #fff3c9; stroke-width: 1.25; vector-effect: non-scaling-stroke; }
