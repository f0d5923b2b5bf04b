.columns { --column-width: 16rem; column-gap: 3rem }
h3 { margin-block: 0 0.25rem; font-size: 0.875rem }
p { margin: 0 }
li > div { min-width: 0; overflow-wrap: anywhere }
