.flights > li { flex-wrap: wrap }
.flight { flex: 1 1 16rem; overflow-wrap: anywhere }
.flight p { margin: 0 }
.flights .row { flex: none }
