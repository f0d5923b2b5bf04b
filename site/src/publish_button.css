.publishing { width: 44rem }
h2 { overflow-wrap: anywhere; outline: none }
.stats { margin-block: 0 }
