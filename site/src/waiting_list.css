/* On a phone, the buttons go below the name and address. */
.arrival { flex-wrap: wrap }
.arrival > div { flex: 1 1 12rem }
.arrival > .row { margin-inline-start: auto }
.arrival > .alert { flex-basis: 100%; margin: 0 }
