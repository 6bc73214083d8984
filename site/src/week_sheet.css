header { display: flex; align-items: start; justify-content: space-between; margin: 0 }
h2 { margin-top: 0.5rem; font-size: 1.6rem }
.note { overflow-wrap: anywhere }
