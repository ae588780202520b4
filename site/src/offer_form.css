form { max-width: none }
.pair { display: grid; grid-template-columns: repeat(2, minmax(0, 1fr)); align-items: start; gap: .75rem }
.pair > small { grid-column: 1 / -1 }
.summary { font-weight: 600 }
