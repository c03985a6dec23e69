.atlas {
  display: grid;
  grid-template-columns: repeat(auto-fill, minmax(7.5rem, 1fr));
  gap: 0.6rem;
  padding: 0;
  list-style: none;
}

li { margin: 0; }

a {
  display: grid;
  justify-items: center;
  padding: 0.7rem;
  border: 1px solid var(--border);
  border-radius: var(--radius);
  color: inherit;
  text-decoration: none;
}

a:hover { background: var(--muted); }
a[aria-current] { border-color: var(--primary); }
b { margin-top: 0.4rem; font: 1.1rem var(--font-heading); }
small { color: var(--muted-foreground); }

svg, .unknown { width: 6rem; height: 6rem; border-radius: 50%; background: #070b1a; fill: #cfc4b2; }
.unknown { color: #566490; font: 2.4rem / 6rem var(--font-heading); text-align: center; }

.far { display: grid; gap: 0.6rem; padding-top: 1rem; border-top: 1px solid var(--border); }
.far > * { margin: 0; }
h3 { font: 1.25rem var(--font-heading); }
