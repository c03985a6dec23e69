ul { margin: 0; padding: 0; list-style: none; }
li { margin: 0; }

.forecast { padding: 0.45rem 0.6rem; border-radius: var(--radius); background: var(--muted); font-size: 0.8rem; }
b { display: inline-block; min-width: 3rem; color: #c9d4e8; font-weight: 600; }
li:first-child b { color: var(--primary); }

.outcome { padding: 0.5rem 0.4rem; }
.outcome li:first-child { color: var(--foreground); }
