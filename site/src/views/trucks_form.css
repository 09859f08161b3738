h3 { margin: 0; font-size: 1rem }
.booking { display: grid; grid-template-columns: auto minmax(0, 1fr) 3.25rem auto auto; align-items: center; gap: 0.4rem }
.booking input { width: 100%; min-width: 0 }
.link { justify-self: start }
