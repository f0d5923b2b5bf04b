.waiting { --gap: 0.5rem }
li { flex-wrap: nowrap }
li > div { min-width: 0; overflow-wrap: anywhere }
small { white-space: normal }

@media print {
  .waiting { display: none }
}
