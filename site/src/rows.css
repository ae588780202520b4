h2 { margin-bottom: .25rem; font-size: 1.05rem }
li { flex-wrap: nowrap; align-items: start }
small { display: block; white-space: normal }
