.score { display: flex; align-items: center; justify-content: space-between; }
.score b { font: 2.6rem / 1 var(--font-heading); }
.score .stars { font-size: 1.8rem; line-height: 1; }

.next-steps { display: flex; gap: 0.4rem; }
.next-steps button { flex: auto; min-height: 2.6rem; }

.stars { color: #39456a; letter-spacing: 0.08em; }
.earned { color: var(--primary); }

.calls { display: grid; gap: 0.15rem; padding: 0; color: var(--muted-foreground); }
.calls li { display: flex; align-items: center; gap: 0.6rem; margin: 0; }
.mark { margin-left: auto; color: #6fd6a5; }
.wrong .mark { color: #ff9078; }
