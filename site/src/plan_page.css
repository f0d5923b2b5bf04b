/* This keeps its height, so that nothing jumps when the line is first slid. */
.trial { min-height: 2rem }

@media print {
  .trial small { display: none }
}
