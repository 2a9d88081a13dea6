header { display: grid; grid-template-columns: 1fr auto 1fr; align-items: center; gap: 8px 16px; }

h1 { margin: 0; color: var(--navy); font: 700 2.1rem / 1 var(--font-heading); }
h1 small { color: var(--ink); font-size: 0.56em; font-style: italic; font-weight: 400; white-space: nowrap; }

nav {
  display: grid;
  grid-auto-flow: column;
  grid-auto-columns: 1fr;
  padding: 3px;
  border-radius: 10px;
  background: var(--paper);
  box-shadow: 0 1px 3px rgb(60 40 10 / 0.3);
}

nav a {
  display: grid;
  padding: 4px 10px;
  border-radius: 7px;
  color: var(--ink);
  font: 700 0.98rem / 1.15 var(--font-heading);
  text-align: center;
  text-decoration: none;
}
nav a:hover { background: #f4edda; }
nav a[aria-current] { background: var(--navy); color: #fbe9b7; }
nav small { color: inherit; font: 0.7rem / 1.2 var(--font-sans); opacity: 0.85; }

.tools { display: flex; justify-content: end; gap: 2px; }
.tools > .ghost { padding-inline: 9px; color: var(--ink); }
.tools > button:not(.ghost) { margin-inline: 4px; background: var(--paper); box-shadow: 0 1px 3px rgb(60 40 10 / 0.3); }

/* "Unfinished" is a word wherever there's room for one, and a picture on the narrowest screens. */
.spool { display: none; }

@media (width < 1120px) {
  h1 small { display: block; font-size: 0.46em; }
}

@media (width < 940px) {
  .roomy { display: none; }
}

@media (width < 840px) {
  header { grid-template-columns: 1fr auto; gap: 6px 0; }
  h1 { font-size: 1.5rem; }
  h1 small { font-size: 0.56em; }
  nav { grid-area: 2 / 1 / auto / -1; }
  nav a { padding: 3px 0; font-size: 0.86rem; }
}

@media (width < 375px) {
  .spool { display: contents; }
  .word { display: none; }
}
