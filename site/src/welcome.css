.welcome {
  display: grid;
  grid-template-columns: repeat(auto-fit, minmax(min(20rem, 100%), 1fr));
  gap: 2rem 4rem;
  place-content: center;
  align-items: center;
  max-width: 56rem;
  min-height: 100dvh;
  margin-inline: auto;
  padding: 1.5rem;
}

h1 { font-size: 2.5rem }

.stairs { position: relative; display: flex; align-items: end; gap: 0.25rem; height: 9rem }
.stairs span { flex: 1; border-radius: 4px; background: var(--mark) }
.stairs .unfunded { background: var(--hatching) }
hr { position: absolute; inset-inline: 0; margin: 0; border-top: 2px solid var(--destructive) }
