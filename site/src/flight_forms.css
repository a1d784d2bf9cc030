.flight-form { max-width: 52rem }
.cargo-fields { display: grid; grid-template-columns: repeat(auto-fill, minmax(11rem, 1fr)); align-items: start; gap: .75rem }
