.history { margin: 0; padding: 0; list-style: none }

li {
  position: relative;
  margin: 0;
  margin-inline-start: 0.3rem;
  padding-block-end: 1rem;
  padding-inline-start: 1.1rem;
  border-inline-start: 1px solid var(--border);
}

li:last-child { border-color: transparent }

li::before {
  content: "";
  position: absolute;
  inset-block-start: 0.35rem;
  inset-inline-start: -0.33rem;
  width: 0.6rem;
  height: 0.6rem;
  border-radius: 50%;
  background: var(--dot, var(--input));
  box-shadow: 0 0 0 0.35rem var(--background);
}

.to-handed_in { --dot: var(--primary) }
.to-returned { --dot: var(--warning-mark) }
.to-accepted { --dot: var(--success-mark) }

p { margin: 0 }

blockquote {
  margin: 0.375rem 0 0;
  padding: 0.5rem 0.75rem;
  border: 0;
  border-radius: var(--radius);
  background: var(--secondary);
  color: var(--foreground);
  white-space: pre-line;
  overflow-wrap: anywhere;
}

.to-returned blockquote { background: var(--warning-soft) }
