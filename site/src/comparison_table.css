.amount small { display: block }
.comparison :global(th) { min-width: 6.5rem; max-width: 12rem; white-space: normal; overflow-wrap: anywhere }
.comparison :global(td)::before { white-space: normal; overflow-wrap: anywhere } /* a card's label */
.comparison :global(tr):has(.summary) { --row-background: var(--muted) }
