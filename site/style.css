@import "stet/look";

@palette { color: #e8c071; gray: cool }

/* It's always night here, so these replace only the palette's dark colors. */
:root:has(.dark) {
  color-scheme: dark;
  --background: #0a0f1f;
  --card: #121a30;
  --popover: #121a30;
  --muted: #1b2542;
  --secondary: #222e52;
  --accent: #1f2a4a;
  --border: #27324f;
  --foreground: #ece9e0;
  --muted-foreground: #a3aecb;
  --primary: #e8c071;
  --primary-text: #e8c071;
  --primary-foreground: #1c1503;
}

:root {
  --radius: 10px;
  --font-heading: "Iowan Old Style", "Palatino Linotype", Palatino, Georgia, "Liberation Serif", serif;
}

/* The page is never so wide that the stage would be taller than the window. */
.page {
  max-width: max(62rem, (100dvh - 9rem) * 1.4 + 27.5rem);
  margin-inline: auto;
  padding: 0 1.5rem 1.5rem;
}

h1, h2 { font-family: var(--font-heading); font-weight: 500; letter-spacing: 0; }
h1 { font-size: 1.75rem; }
h1 em { display: inline-block; rotate: -4deg; color: var(--primary); }
h2 { font-size: 1.5rem; }

.masthead {
  display: flex;
  flex-wrap: wrap;
  align-items: center;
  justify-content: space-between;
  gap: 0.25rem 1rem;
  padding-block: 1.1rem;
}

.masthead nav { display: flex; align-items: center; gap: 0.15rem; }

.page > .alert { margin: 0 0 0.75rem; }

.workspace {
  display: grid;
  grid-template-columns: minmax(0, 1fr) 23rem;
  align-items: start;
  gap: 1.5rem;
}

@media (max-width: 960px) {
  .page { padding-inline: 0.6rem; }
  .workspace { grid-template-columns: minmax(0, 1fr); gap: 0.75rem; }
  .field { width: 100%; max-width: 130dvh; margin-inline: auto; }
  .masthead { justify-content: center; padding-block: 0.6rem; }
  h1 { font-size: 1.5rem; }
}

.panel {
  display: grid;
  gap: 0.7rem;
  padding: 1rem 1.15rem 1.15rem;
  border: 1px solid var(--border);
  border-radius: 14px;
  outline: none;
  background: var(--card);
}

.panel > * { margin: 0; }
.panel hgroup { padding-bottom: 0.7rem; border-bottom: 1px solid var(--border); }
.panel hgroup p { font-size: 0.8rem; }
.panel h2 small { margin-left: 0.3rem; font: 0.8rem var(--font-sans); }
.panel h3 { color: var(--primary); font-size: 0.78rem; letter-spacing: 0.1em; text-transform: uppercase; }
.panel p { color: var(--muted-foreground); }
.fine-print { font-size: 0.78rem; }
.panel strong { color: var(--foreground); font-weight: 500; }
.panel > :is(button, .button) { min-height: 2.6rem; }

.tools { display: flex; flex-wrap: wrap; gap: 0.4rem; }
.tools button { flex: auto; }

/* Undo and Redo share the night's heading, well away from the button that spends a night. */
.night { display: flex; flex-wrap: wrap; align-items: center; justify-content: space-between; gap: 0.6rem 0.4rem; }
.night h3 { margin: 0; }
.night .tools { margin-block: -0.3rem; }
.night button { padding-inline: 0.5rem; }

/* The button below stays in one place as the advice changes. */
.advice { min-height: 4lh; }

dialog.broad { width: 40rem; max-width: calc(100vw - 1.5rem); }
