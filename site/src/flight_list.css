.flights > li { flex-wrap: wrap }
.flight { flex: 1 1 16rem }
.flight p { margin: 0 }
.flights .row { flex: none }
