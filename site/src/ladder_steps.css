.steps {
  margin: 0;
  padding: 0;
  list-style: none;
  border: 1px solid var(--border);
  border-radius: var(--radius);
  background: var(--card);
  overflow: clip;
}

li { display: grid; grid-template-columns: minmax(0, 1fr) auto; gap: 0.75rem 1rem; padding: 1rem 1.25rem }
li + li { border-top: 1px solid var(--border) }
h3 { margin: 0.25rem 0 0; font-size: 1.05rem; overflow-wrap: anywhere }
p { margin: 0.25rem 0 0; color: var(--muted-foreground); white-space: pre-line; overflow-wrap: anywhere }

.figures { display: grid; align-content: start; justify-items: end; gap: 0.125rem }
.figures strong { font-size: 1.1rem }

.stair { grid-column: 1 / -1; display: flex; height: 0.625rem; print-color-adjust: exact }
.below { background: var(--wash); border-start-start-radius: 3px; border-end-start-radius: 3px }
.added { min-width: 3px; background: var(--mark); border-radius: 3px }
.unfunded .added { background: var(--hatching) }

.unfunded { background: var(--muted) }
li:has(.cutoff) { border-top: 2px solid var(--destructive) }
.cutoff { grid-column: 1 / -1; margin-block-start: -0.375rem; color: var(--destructive) }
