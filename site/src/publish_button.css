.publishing { width: 44rem }
h2 { overflow-wrap: anywhere }
.stats { margin-block: 0 }
