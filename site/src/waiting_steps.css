.waiting { --gap: 0.5rem }
li { flex-wrap: nowrap }
li > div { min-width: 0; overflow-wrap: anywhere }
small, .link { white-space: normal; text-align: start; justify-self: start }

@media print {
  .waiting { display: none }
}
