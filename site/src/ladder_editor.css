form { max-width: none }
.pair { display: grid; gap: 1rem }
.add { margin-inline-end: auto }

@media (min-width: 36rem) {
  .pair { grid-template-columns: 1fr 12rem }
}
