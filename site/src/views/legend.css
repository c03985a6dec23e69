.legend {
  display: flex;
  flex-wrap: wrap;
  justify-content: center;
  gap: 0 1.5rem;
  margin: 0.7rem 0 0;
  padding: 0;
  color: var(--muted-foreground);
  font-size: 0.78rem;
}

li { display: flex; align-items: center; gap: 0.45rem; margin: 0; }
i { width: 1.5rem; color: #dc5a3c; }
.aim { border-top: 1px dashed #fff3c9; }
.rock { border-top: 4px solid; }
.space { border-top: 1px solid; }
.tracing { border-top: 2px solid #8ff0e4; }
.edge { width: 9px; height: 9px; border-radius: 50%; background: currentColor; }
.legend:has(.tracing) .edge { color: #f3ecd9; }
.margin { height: 9px; border-block: 1px solid #d9b46a; background: rgb(217 180 106 / 0.2); }
.cloud { height: 11px; border: 1px dashed #cdd8ec; border-radius: 5px; background: rgb(205 216 236 / 0.3); }
