p, li, small { color: var(--muted-foreground); }
li + li { margin-top: 0.4rem; }
b { color: var(--foreground); }

.features { display: flex; justify-content: space-evenly; color: var(--primary); }
.features div { display: grid; justify-items: center; }

h3 { font: 1.25rem var(--font-heading); }
