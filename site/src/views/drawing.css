fieldset { display: grid; grid-template-columns: repeat(3, 1fr); gap: 0.4rem; padding: 0; border: 0; }
legend { margin-bottom: 0.4rem; padding: 0; }

label {
  position: relative;
  display: grid;
  grid-template-columns: 1fr;
  justify-items: center;
  gap: 0;
  margin: 0;
  padding: 0.5rem 0.2rem;
  border: 1px solid var(--border);
  border-radius: var(--radius);
  cursor: pointer;
}

label:hover { background: var(--muted); }
label:has(:checked) { border-color: var(--primary); color: var(--primary); }
label input { position: absolute; top: 0.4rem; left: 0.4rem; margin: 0; }
label small { grid-column: 1; font-size: 0.7rem; text-align: center; }
