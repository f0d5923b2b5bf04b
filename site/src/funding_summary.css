/* If this wrapped, the slider would jump about while it's being dragged. */
.next { display: block; contain: inline-size; overflow: hidden; text-overflow: ellipsis; white-space: nowrap }

.chart { --thumb: 1rem }

.bar {
  position: relative;
  display: flex;
  height: 2.75rem;
  border-radius: 4px;
  background: var(--secondary);
  print-color-adjust: exact;
}

.segment {
  container-type: inline-size;
  align-content: center;
  border-radius: 4px;
  box-shadow: inset 0 0 0 1px var(--background);
  background: var(--mark);
}

.segment.unfunded { background: var(--hatching) }

.segment > span {
  display: none;
  padding-inline: 0.625rem;
  overflow: hidden;
  color: black;
  font-size: 0.8125rem;
  text-overflow: ellipsis;
  white-space: nowrap;
}

@container (min-width: 4.5rem) {
  .segment:not(.unfunded) > span { display: block }
}

.marker {
  position: absolute;
  inset-block: -0.375rem -0.75rem;
  width: 3px;
  margin-inline-start: -1.5px;
  background: var(--destructive);
  box-shadow: 0 0 0 1px var(--background);
}

/* The slider is a thumb wider than the bar, so that its thumb stays under the marker. */
input {
  position: relative;
  display: block;
  width: calc(100% + var(--thumb));
  max-width: none;
  height: 2rem;
  margin-block: 0;
  margin-inline: calc(var(--thumb) / -2);
  cursor: ew-resize;
}

@media print {
  input { display: none }
}
