.line {
  flex: 1;
  min-width: 0;
  display: grid;
  grid-template-columns: minmax(1.25rem, auto) minmax(0, 1fr) auto;
  gap: 0.125rem 0.75rem;
  align-items: start;
  padding-block: 0.25rem;
}

.ranking :global(li):has(.unfunded) { background: var(--muted); border-style: dashed }
.final { display: grid; gap: 0.5rem; margin: 0; padding: 0; list-style: none }

.final li {
  max-width: none;
  margin: 0;
  padding: 0.25rem 0.75rem;
  border: 1px solid var(--border);
  border-radius: var(--radius);
}

.place { color: var(--muted-foreground); text-align: end }
.figures { display: grid; justify-items: end }
.unfunded strong { color: var(--muted-foreground); font-weight: 400 }

details { margin: 0; padding: 0; border: 0 }
summary { display: grid; gap: 0; padding: 0; min-height: 0; font-weight: 400; overflow-wrap: anywhere }
summary::before, summary::after { content: none }
.opener { margin-inline-start: 0.25rem; vertical-align: middle }
[open] .opener { rotate: 180deg }
summary:hover .title { text-decoration: underline }
details p { margin: 0.375rem 0 0; white-space: pre-line; overflow-wrap: anywhere }
small { color: var(--muted-foreground) }

.funding-line { display: flex; align-items: center; gap: 0.75rem; margin-block: 0.75rem; color: var(--destructive) }
.funding-line strong { order: -1 }
.funding-line::before { content: ""; flex: 1; border-top: 2px solid }
.leftover { justify-content: space-between; margin-block-end: 0.75rem }

@media print {
  .leftover { display: none }
}

@media (max-width: 36rem) {
  .line { grid-template-columns: auto minmax(0, 1fr) }
  .figures { grid-column: 2; display: flex; flex-wrap: wrap; align-items: baseline; gap: 0 0.5rem }
  .leftover button { flex: 1 0 100% }
}
